// The desk's four lists of work, and the sets that lack a service date.
import locale
import ../../src/cards { SetCard }
import ../../src/desk { Desk }
import ../../src/queue { MinorJob, WaitingRepair }
import ./bench_buttons { BenchButtons }
import ./parts { DefectList, EffectBadge, JobSummary, ServiceNotice, teams }

pub view WorkLists(today: Desk) {
  <div class="work">
    <WorkList
      id="repairs"
      title="Repairs"
      hint="Those that complete a team come first."
      count={today.repairs.size}
      empty="No unusable set is waiting."
    >
      for repair in today.repairs key repair.card.id { <RepairRow repair={repair}/> }
    </WorkList>
    <WorkList
      id="minor"
      title="Minor jobs"
      hint="These sets count until they're taken."
      count={today.minor_jobs.size}
      empty="No set is due for attention."
    >
      for job in today.minor_jobs key job.card.id {
        <MinorRow job={job} minimum={today.policy.minimum}/>
      }
    </WorkList>
    <div class="stack">
      <WorkList
        id="checks"
        title="Awaiting sign-off"
        hint="A second mechanic signs each back in."
        count={today.awaiting_check.size}
        empty="There's nothing to sign in."
      >
        for card in today.awaiting_check { <WorkRow card={card}/> }
      </WorkList>
      <WorkList
        id="bench"
        title="On the bench"
        hint="These don't count until they're signed in."
        count={today.on_bench.size}
        empty="The bench is clear."
      >
        for card in today.on_bench { <WorkRow card={card}/> }
      </WorkList>
      if not today.undated.is_empty() { <Undated sets={today.undated}/> }
    </div>
  </div>
}

view WorkList(id: HtmlName, title: Str, hint: Str, count: Int, empty: Str, children: view()) {
  <div id={id} class="work-list" role="region" aria-label={title} tabindex="-1">
    <hgroup>
      <h2>"{title} " <span class="badge">"{count}"</span></h2>
      <p>{hint}</p>
    </hgroup>
    if count == 0 { <p class="nothing">{empty}</p> } else { <ol>children()</ol> }
  </div>
}

view Undated(sets: List<SetCard>) {
  <WorkList
    id="undated"
    title="No service date"
    hint="These can't fall due until they have a last service."
    count={sets.size}
    empty=""
  >
    <li class="undated">
      for card in sets { <a href="/sets/{card.id}">{card.number}</a> }
    </li>
  </WorkList>
}

view RepairRow(repair: WaitingRepair) {
  <WorkRow
    card={repair.card}
    note={gain_text(repair)}
    class.first={repair.outlook is :completes_team}
  />
}

fn gain_text(repair: WaitingRepair) -> Text {
  gain = match repair.outlook {
    :completes_team => "Completes a team."
    :toward_team => "One of {repair.sets_short} needed for another team."
    :adds_spare => return "Adds a spare. There are too few of this model for another team."
  }

  if repair.in_hand.is_empty() { return gain }
  "{gain} Already in the workshop: {locale.list(repair.in_hand)}."
}

view MinorRow(job: MinorJob, minimum: Int) {
  <WorkRow card={job.card} note={minor_text(job, minimum)} class.waiting={job.card.must_wait}/>
}

fn minor_text(job: MinorJob, minimum: Int) -> Text {
  if not job.card.must_wait {
    return if job.card.sight.costs_a_team {
      "Can start, but breaks up a team."
    } else {
      "Can start. It's a spare."
    }
  }

  reason = "It would leave {teams(job.card.effect.after)}, and the minimum is {minimum}."
  if job.freed_by.is_empty() { return reason }
  "{reason} It can start when one more {locale.list(job.freed_by, list_type: :disjunction)} is back."
}

view WorkRow(card: SetCard, note: Str = "", ...li) {
  <li tabindex="-1" ...>
    <div class="title">
      <h3><a href="/sets/{card.id}">{card.number}</a></h3>
      <span class="muted">{card.model}</span>
      <EffectBadge card={card}/>
    </div>
    <ServiceNotice card={card}/>
    <DefectList defects={card.defects}/>
    if card.job is some(job) { <JobSummary job={job} is_stranded={card.is_stranded}/> }
    <div class="foot">
      if not note.is_empty() { <p class="note">{note}</p> }
      <BenchButtons card={card}/>
    </div>
  </li>
}
