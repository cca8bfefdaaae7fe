// A place to try several repairs and services together, before anyone touches a set.
import locale
import ../../share/readiness { Stock }
import ../../src/cards { SetCard }
import ../../src/desk { Rack }
import ./layout { Shell }
import ./parts { teams }
import ./racks { Legend, RackRow, TeamCount, Tile }

// Each pressed set's `moves` when it was pressed, by its id. Once the set really moves, its step
// has come true and never applies again, even if the page was asleep until the set had moved back.
type Plan = Map<Text, Int>

view WhatIfScreen() at "/what-if" in Shell {
  live today = await Server.desk.today()
  var plan: Plan = Map()
  live planned = @today.racks.map(rack => as_planned(rack, @plan))
  live stock = Stock {
    policy: @today.policy,
    ready: Map.of(@planned, rack => (rack.model_id, rack.ready.size)),
  }

  live back = @today.racks.flat_map(rack => rack.away.filter(card => is_moved(card, @plan)))
  live taken = @today.racks.flat_map(rack => rack.ready.filter(card => is_moved(card, @plan)))

  fn press(card: SetCard) {
    if is_moved(card, @plan) { _ = @plan.swap_remove(card.id) } else { @plan[card.id] = card.moves }

    Window.focus("set-{card.id}")  // Its button is drawn afresh in another group.
  }

  <title>"What if"</title>
  <header>
    <hgroup>
      <h1>"What if…"</h1>
      <p>"Press a set to take it away, or to get it back. Nothing here is saved."</p>
    </hgroup>
    <button disabled={@back.is_empty() and @taken.is_empty()} on.click={@plan = Map()}>
      "Start over"
    </button>
  </header>
  <div class="board">
    <TeamCount teams={@stock.teams()} minimum={@today.policy.minimum} caption="in this plan">
      <dl class="facts">
        <div><dt>"Ready now"</dt><dd>{teams(@today.teams)}</dd></div>
        <div><dt>"Get back"</dt><dd>{numbers(@back)}</dd></div>
        <div><dt>"Take away"</dt><dd>{numbers(@taken)}</dd></div>
      </dl>
      if not @taken.is_empty() and @stock.teams() < @today.policy.minimum {
        <p class="muted">"The desk wouldn't let all of that minor work start."</p>
      }
    </TeamCount>
    <div class="racks">
      if @planned.is_empty() { <p class="empty">"There are no sets in service yet."</p> }
      for rack in @planned {
        <RackRow
          model={rack.model}
          team_size={@today.policy.team_size}
          ready={rack.ready}
          away={rack.away}
        >
          view tile(card) {
            <button
              id="set-{card.id}"
              class="plain"
              aria-pressed={is_moved(card, @plan)}
              on.click={press(card)}
            >
              <Tile card={card}/>
            </button>
          }
        </RackRow>
      }
      <Legend/>
    </div>
  </div>

  // On a phone the big figure scrolls out of sight.
  <p class="result narrow-only" aria-hidden="true">
    "This plan: {teams(@stock.teams())}. The minimum is {@today.policy.minimum}."
  </p>
}

fn is_moved(card: SetCard, plan: Plan) -> Bool { plan.get(card.id) == card.moves }
fn would_count(card: SetCard, plan: Plan) -> Bool { card.status.counts != is_moved(card, plan) }

fn as_planned(rack: Rack, plan: Plan) -> Rack {
  sets = rack.ready + rack.away
  Rack {
    ..rack,
    ready: sets.filter(card => would_count(card, plan)),
    away: sets.filter(card => not would_count(card, plan)),
  }
}

fn numbers(sets: [SetCard]) -> Text {
  if sets.is_empty() { "None" } else { locale.list(sets.map(card => Text(card.number))) }
}
