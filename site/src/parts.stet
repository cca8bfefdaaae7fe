// The small pieces that several screens draw a set with.
import icons { Icon }
import locale
import time { Date }
import widgets/relative_time { RelativeTime }
import ../../share/condition { Status }
import ../../share/readiness { Effect }
import ../../src/cards { DefectCard, JobCard, SetCard }

pub fn teams(count: Int) -> Text { count.with_noun("team", "teams") }

// Such as "4 → 3 teams", or "Still 4 teams".
pub fn effect_text(effect: Effect) -> Text {
  if effect.after == effect.before { return "Still {teams(effect.after)}" }
  "{effect.before} → {teams(effect.after)}"
}

// What it does to the teams to take this set away, or to get it back.
pub view EffectBadge(card: SetCard) {
  live change = card.effect.after - card.effect.before

  if card.must_wait {
    <MustWait/>
  } else {
    <span class="badge effect" class.success={@change > 0} class.warning={@change < 0}>
      {effect_text(card.effect)}
    </span>
  }
}

pub view MustWait() {
  <span class="badge effect danger"><Icon name={icons.lock}/>"Must wait"</span>
}

// What something did to the teams, if it changed them.
pub view ChangeBadge(effect: Effect) {
  if effect.after != effect.before {
    <span class="badge effect {if effect.after > effect.before { "success" } else { "danger" }}">
      {effect_text(effect)}
    </span>
  }
}

pub view Day(day: Date) { <time datetime="{day}">{locale.date(day)}</time> }

pub view StatusBadge(status: Status) {
  <span class="badge set-status is-{status.name}"><StatusIcon status={status}/>{status.label}</span>
}

// A set that's unusable or in the workshop may be overdue as well.
pub fn statuses(card: SetCard) -> List<Status> {
  if card.overdue is none or card.status is :overdue {
    [card.status]
  } else {
    [card.status, :overdue]
  }
}

// Color alone wouldn't tell the statuses apart for everyone.
pub view StatusIcon(status: Status) {
  match status {
    :ready => <Icon name={icons.check}/>
    :due => <Icon name={icons.clock}/>
    :unusable => <Icon name={icons.ban}/>
    :overdue => <Icon name={icons.calendar_x}/>
    :on_bench => <Icon name={icons.wrench}/>
    :awaiting_check => <Icon name={icons.clipboard_check}/>
    :retired => <Icon name={icons.archive}/>
  }
}

pub view ServiceNotice(card: SetCard) {
  if card.overdue is some(lapse) {
    <p class="service is-overdue">
      <strong>"Service overdue"</strong>" · It was due on "<Day day={lapse.missed}/>
    </p>
  } else if card.is_due_soon and card.due_on is some(day) {
    <p class="service is-due">
      <strong>"Service due"</strong>" · It counts through "<Day day={day}/>
    </p>
  }
}

pub view DefectList(defects: List<DefectCard>) {
  if not defects.is_empty() {
    <ul class="defects">
      for defect in defects {
        <li
          class={if defect.severity is :unusable { "unusable" } else { "minor" }}
          class.fixed={defect.is_fixed}
        >
          <p>{defect.description}</p>
          <small>
            if defect.is_fixed { <strong>"Fixed · "</strong> }
            "{defect.severity.label} · {defect.reporter}, "
            <RelativeTime at={defect.reported_at} is_past={true}/>
          </small>
        </li>
      }
    </ul>
  }
}

pub view JobSummary(job: JobCard, is_stranded: Bool) {
  <div class="job">
    if job.work is some(work) {
      <p><strong>"{job.mechanic}: "</strong>{work}</p>
    } else {
      <p>
        <strong>"With {job.mechanic}"</strong>
        " · taken "
        <RelativeTime at={job.started_at} is_past={true}/>
      </p>
    }
    if job.serviced_on is some(day) {
      <p><strong>"Includes the periodic service"</strong>" · "<Day day={day}/></p>
    }
    if job.sent_back_for is some(reason) { <p class="warning">"Sent back: {reason}"</p> }
    if not job.earlier_mechanics.is_empty() {
      <small>"Also worked on by {locale.list(job.earlier_mechanics)}"</small>
    }
  </div>
  if is_stranded {
    <p class="alert warning">"Nobody can sign it in until the chief appoints another mechanic."</p>
  }
}
