// The small pieces that several screens draw a set with.
import icons { Icon }
import widgets/relative_time { RelativeTime }
import ../../share/condition { Status }
import ../../share/readiness { Effect }
import ../../src/cards { DefectCard }

pub fn teams(count: Int) -> Text { count.with_noun("team", "teams") }

// Such as "4 → 3 teams", or "Still 4 teams".
pub fn effect_text(effect: Effect) -> Text {
  if effect.after == effect.before { return "Still {teams(effect.after)}" }
  "{effect.before} → {teams(effect.after)}"
}

// Color alone wouldn't tell the statuses apart for everyone.
pub view StatusIcon(status: Status) {
  match status {
    :ready => <Icon name={icons.check}/>
    :due => <Icon name={icons.clock}/>
    :unusable => <Icon name={icons.ban}/>
    :on_bench => <Icon name={icons.wrench}/>
    :awaiting_check => <Icon name={icons.clipboard_check}/>
    :retired => <Icon name={icons.archive}/>
  }
}

pub view DefectList(defects: List<DefectCard>) {
  if not defects.is_empty() {
    <ul class="defects">
      for defect in defects {
        <li class={if defect.severity is :unusable { "unusable" } else { "minor" }}>
          <p>{defect.description}</p>
          <small>
            "{defect.severity.label} · {defect.reporter}, "
            <RelativeTime at={defect.reported_at} is_past={true}/>
          </small>
        </li>
      }
    </ul>
  }
}
