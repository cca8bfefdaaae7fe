// One set: where it stands, what can be done with it, and all that has happened to it.
import icons { Icon }
import locale
import time { Date }
import ../../src/cards { SetCard }
import ../../src/history { LogRow }
import ../../src/policy
import ./bench_buttons { BenchButtons }
import ./layout { Shell }
import ./parts {
  ChangeBadge, Day, DefectList, JobSummary, ServiceNotice, StatusBadge, statuses, teams,
}
import ./set_admin { SetAdmin }
import ../../src/account

view SetScreen(id: Text) at "/sets/{id}" in Shell {
  live card = await Server.cards.one(id)
  live rows = await Server.history.of_set(id)
  live me = await Server.account.me()
  live policy = await Server.policy.current()

  <title>{@card.number}</title>
  <header>
    <hgroup>
      <h1 class="row">
        {@card.number}
        for status in statuses(@card) { <StatusBadge status={status}/> }
      </h1>
      <p>{@card.model}</p>
    </hgroup>
    if @card.status is not :retired {
      <a class="button primary" href="/report?set={id}">
        <Icon name={icons.triangle_alert}/>"Report a defect"
      </a>
    }
  </header>
  <div class="columns">
    <div class="stack">
      <div class="card stack">
        <p class="standing">{standing(@card, @policy.minimum)}</p>
        <ServiceNotice card={@card}/>
        <DefectList defects={@card.defects}/>
        if @card.job is some(job) { <JobSummary job={job} is_stranded={@card.is_stranded}/> }
        <dl class="facts">
          <DateFact label="Last service" date={@card.last_service}/>
          <DateFact label="Service due" date={@card.due_on}/>
        </dl>
        <div class="row buttons"><BenchButtons card={@card}/></div>
      </div>
      if @me.role is :chief { <SetAdmin card={@card} minimum={@policy.minimum}/> }
    </div>
    <div class="card stack">
      <h2>"History"</h2>
      <ol class="history">
        for row in @rows { <HistoryRow row={row}/> }
      </ol>
    </div>
  </div>
}

// Whether it counts, and what taking it away or getting it back would do to the teams.
fn standing(card: SetCard, minimum: Int) -> Text {
  (now, later) = (card.effect.before, teams(card.effect.after))
  if card.status is :retired { return "It's retired, and doesn't count." }
  if card.stays_unusable {
    return "Its repair leaves it unusable, so it won't count once it's signed in."
  }

  if card.stays_overdue {
    return "This work leaves its service overdue, so it won't count once it's signed in."
  }

  if card.must_wait {
    return "Minor work must wait. Taking it would leave {later}, and the minimum is {minimum}."
  }

  match (card.status.counts, card.effect.after == now) {
    (true, true) => "It's a spare. Taking it away would still leave {later}."
    (true, false) => "Taking it away would leave {later} in place of {now}."
    (false, true) => "It doesn't count now. Getting it back would still leave {later}."
    (false, false) => "It doesn't count now. Getting it back would make {later} in place of {now}."
  }
}

view DateFact(label: Str, date: Date?) {
  <div>
    <dt>{label}</dt>
    <dd>
      if date is some(day) { <Day day={day}/> } else { "No date" }
    </dd>
  </div>
}

view HistoryRow(row: LogRow) {
  <li>
    <p class="what"><strong>{row.event.label}</strong> <ChangeBadge effect={row.effect}/></p>
    if not row.note.is_empty() { <p class="note">{row.note}</p> }
    <small class="muted">
      if not row.author.is_empty() { "{row.author}, " }
      "{locale.date_time(row.at)}"
    </small>
  </li>
}
