// The first screen, for everyone: the teams that are ready, and the work that would change that.
import icons { Icon }
import ../../src/desk { Desk }
import ./due_sets { TakeDueSets }
import ./layout { Shell }
import ./outlook_screen { ShortfallWarning }
import ./parts { statuses, teams }
import ./racks { Legend, RackRow, TeamCount, Tile }
import ./work_lists { WorkLists }
import ../../src/account

view DeskScreen() at "/" in Shell {
  live today = await Server.desk.today()
  live me = await Server.account.me()

  <title>"{teams(@today.teams)} ready"</title>
  <header>
    <hgroup>
      <h1>"Defect desk"</h1>
      <p>"A team takes {@today.policy.team_size.with_noun("set", "sets")} of one model."</p>
    </hgroup>
    <a class="button primary" href="/report">
      <Icon name={icons.triangle_alert}/>"Report a defect"
    </a>
  </header>
  if not @today.racks.is_empty() {
    if @today.shortfall is some(shortfall) {
      <ShortfallWarning shortfall={shortfall} minimum={@today.policy.minimum}>
        " " <a href="/outlook">"See the outlook"</a>
      </ShortfallWarning>
    }
    <Readiness today={@today}/>
    <WorkLists today={@today}/>
  } else if @me.role is :chief {
    <div class="empty">
      <p>
        "There are no sets in service yet. Add your models and sets, and then invite the brigade."
      </p>
      <a class="button" href="/brigade">"Set up the brigade"</a>
    </div>
  } else {
    <p class="empty">"There are no sets in service yet. The chief adds them."</p>
  }
}

view Readiness(today: Desk) {
  live ready = today.racks.sum(rack => rack.ready.size)
  live owned = @ready + today.racks.sum(rack => rack.away.size)

  <div class="board">
    <TeamCount teams={today.teams} minimum={today.policy.minimum} caption="ready">
      <dl class="facts">
        <div><dt>"Sets that count"</dt><dd>"{@ready} of {@owned}"</dd></div>
        <div><dt>"With every set back"</dt><dd>{teams(today.teams_if_all_back)}</dd></div>
      </dl>
      <dl class="facts to-do">
        <div><dt><a href="#repairs">"Repairs"</a></dt><dd>"{today.repairs.size}"</dd></div>
        <div>
          <dt><a href="#minor">"Minor jobs that must wait"</a></dt>
          <dd>"{today.minor_jobs.count(job => job.card.must_wait)} of {today.minor_jobs.size}"</dd>
        </div>
        <div>
          <dt><a href="#checks">"Awaiting sign-off"</a></dt><dd>"{today.awaiting_check.size}"</dd>
        </div>
        <div><dt><a href="#bench">"On the bench"</a></dt><dd>"{today.on_bench.size}"</dd></div>
      </dl>
    </TeamCount>
    <div class="racks">
      for rack in today.racks {
        <RackRow
          model={rack.model}
          team_size={today.policy.team_size}
          ready={rack.ready}
          away={rack.away}
        >
          view tile(card) {
            <a
              href="/sets/{card.id}"
              aria-label="{card.number}: {statuses(card).map(it => it.label).join(", ")}"
            >
              <Tile card={card}/>
            </a>
          }
          <TakeDueSets rack={rack} minimum={today.policy.minimum}/>
        </RackRow>
      }
      <Legend/>
    </div>
  </div>
}
