// Plays generated shifts against the real server and against a slow, plain account of the brief. It
// shares no code with the server, so that one slip can't be in both.
import server/scenarios { TestClient }
import ../share/readiness { Policy }
import ./brigade { Brigade, brigade, record_repair, report, seen, set_policy, sign_off, start_work }
import ./desk
import ./main { play }
import ./bench

type Which = Int where 0 <= it <= 6
type Who = marek | ola

type Step =
  | break_down(Which)
  | wear(Which)
  | push_on(Who, Which)  // Take it, record its repair or sign it in, whichever is next.
  | take_over(Who, Which)
  | set_minimum(Which)

const numbers: [Str] = ["W-1", "W-2", "W-3", "W-4", "D-1", "D-2", "D-3"]

data PlainSet {
  is_broken: Bool = false,
  workers: List<Who> = [],  // It's on the rack while this is empty. The last one has it now.
  is_recorded: Bool = false,
  broke_since_record: Bool = false,
}

data Plain { sets: List<PlainSet>, minimum: Int }

fn PlainSet.is_fit(self) -> Bool { not @is_broken and @workers.is_empty() }

// The number of teams if one set were as given.
fn Plain.teams_if(self, which: Which, set: PlainSet) -> Int {
  var sets = copy @sets
  sets[which] = set
  sets[..4].count(it => it.is_fit()) / 3 + sets[4..].count(it => it.is_fit()) / 3
}

fn Plain.must_wait(self, which: Which) -> Bool {
  @sets[which].is_fit() and @teams_if(which, PlainSet { is_broken: true }) < @minimum
}

fn client(crew: Brigade, who: Who) -> read TestClient {
  if who is :marek { crew.marek } else { crew.ola }
}

fn push_on(edit plain: Plain, mechanic: TestClient, who: Who, which: Which) {
  (number, must_wait) = (numbers[which], plain.must_wait(which))
  edit set = plain.sets[which]
  if set.workers.is_empty() {
    expect (start_work(mechanic, number) fails _) == must_wait
    if not must_wait { set.workers.push(who) }
  } else if not set.is_recorded {
    set.is_recorded = set.workers.last() == who
    expect (record_repair(mechanic, number) fails _) != set.is_recorded
  } else {
    expect (sign_off(mechanic, number) fails _) == set.workers.has(who)
    if not set.workers.has(who) { set = PlainSet { is_broken: set.broke_since_record } }
  }
}

fn take_over(edit set: PlainSet, mechanic: TestClient, who: Who, number: Str) {
  may = not set.is_recorded and set.workers.last() is some(holder) and holder != who
  expect (mechanic.send(Server.bench.take_over(seen(mechanic, number))) fails _) != may
  if may { set.workers.push(who) }
}

fn apply(edit plain: Plain, crew: Brigade, step: Step) {
  match step {
    :break_down(which) => {
      report(crew.rafal, numbers[which], :unusable)
      plain.sets[which].is_broken = true
      plain.sets[which].broke_since_record = plain.sets[which].is_recorded
    }
    :wear(which) => report(crew.rafal, numbers[which], :minor)
    :push_on(who, which) => push_on(edit plain, client(crew, who), who, which)
    :take_over(who, which) =>
      take_over(edit plain.sets[which], client(crew, who), who, numbers[which])
    :set_minimum(n) => {
      set_policy(crew.chief, Policy { team_size: 3, minimum: n % 4 })
      plain.minimum = n % 4
    }
  }
}

fn compare(plain: Plain, viewer: TestClient) {
  (today, teams) = (viewer.send(Server.desk.today()), plain.teams_if(0, plain.sets[0]))
  expect today.teams == teams
  shown = today.racks.flat_map(rack => rack.ready + rack.away)
  for which in 0..7 {
    (set, card) =
      (plain.sets[which], shown.first_where(it => it.number == numbers[which]) else never)
    moved = PlainSet { is_broken: set.is_fit() or set.broke_since_record }
    expect card.status.counts == set.is_fit() and card.must_wait == plain.must_wait(which)
    expect (card.effect.before, card.effect.after) == (teams, plain.teams_if(which, moved))
  }

  gains = today.repairs.map(repair => repair.card.effect.after)
  expect gains == gains.sorted().reversed()
  expect gains.size == plain.sets.count(set => set.is_broken and set.workers.is_empty())
}

fn play_shift(steps: [Step]) {
  play(() => {
    crew = brigade(w70: 4, bg4: 3, minimum: 1)
    var plain = Plain { sets: List.filled(7, PlainSet {}), minimum: 1 }
    for step in steps {
      apply(edit plain, crew, step)
      compare(plain, crew.rafal)
    }
  })
}

test "the desk and its refusals agree with a plain account of the brief" (steps: List<Step>)
    with scenarios {
  set_time_limit(5m)
  play_shift(steps)
}

// Generated steps seldom carry one set all the way round.
test "they agree all through a repair, wherever a new breakdown falls in it" with scenarios {
  var steps: List<Step> = [
    :push_on(:marek, 4), :push_on(:marek, 4), :push_on(:marek, 4), :push_on(:ola, 4),
  ]
  steps.insert(each(0..=4), :break_down(4))
  play_shift(steps)
}
