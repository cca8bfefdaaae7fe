// How sets add up to teams. The server decides by these functions, and the page forecasts by them.

pub type TeamSize = Int where 1 <= it <= 20, "A team takes from 1 to 20 sets."
pub type Minimum = Int where 0 <= it <= 99, "Choose a minimum from 0 to 99 teams."

// What the chief has laid down.
pub data Policy { team_size: TeamSize, minimum: Minimum }

// The number of teams before something is done, and after it.
pub data Effect { before: Int, after: Int }

// `ready` is how many sets count, by the id of their model.
pub data Stock { policy: Policy, ready: Map<Text, Size> }

pub fn Stock.ready_of(self, model_id: Str) -> Size { @ready.get(model_id) else 0 }

// Each model is rounded down by itself, since a team never mixes models.
pub fn Stock.teams(self) -> Int {
  // The brigade is never told that it has more teams than its sets could equip.
  claim 0 <= result * @policy.team_size <= @ready.values().sum()

  @ready.values().sum(count => count / @policy.team_size)
}

// How many more sets this model needs for its next team.
pub fn Stock.sets_short(self, model_id: Str) -> Int {
  claim 1 <= result <= @policy.team_size
  claim (@ready_of(model_id) + result) % @policy.team_size == 0

  @policy.team_size - @ready_of(model_id) % @policy.team_size
}

pub fn Stock.with_one_more(self, model_id: Str) -> Stock {
  // A set that comes back adds a team just when it's the last one that its model lacks.
  claim result.teams() == @teams() + (if @sets_short(model_id) == 1 { 1 } else { 0 })

  @with_count(model_id, @ready_of(model_id) + 1)
}

pub fn Stock.with_one_less(self, model_id: Str) -> Stock {
  require @ready_of(model_id) > 0
  claim result.teams() == @teams() - @cost_of_one(model_id)

  @with_count(model_id, @ready_of(model_id) - 1)
}

// A set that's taken away costs a team just when its model has no spare.
fn Stock.cost_of_one(self, model_id: Str) -> Int {
  if @ready_of(model_id) % @policy.team_size == 0 { 1 } else { 0 }
}

fn Stock.with_count(self, model_id: Str, count: Size) -> Stock {
  var changed = copy self
  changed.ready[model_id] = count
  changed
}

// Whether one of this model's counting sets may go for minor work.
pub fn Stock.can_spare(self, model_id: Str) -> Bool {
  require @ready_of(model_id) > 0

  @teams() - @cost_of_one(model_id) >= @policy.minimum
}
