// A step chart of the teams that were ready, against the minimum.
import locale
import ../../src/trend { Span }
import ./parts { teams }

// The drawing is this many units wide, and one unit high for each team.
const width = 1000

pub view TrendChart(spans: List<Span>) {
  from = spans.first()?.from else return
  to = spans.last()?.to else return
  top = (spans.map(span => max(span.teams, span.minimum)).max() else 0) + 1

  <figure class="card">
    <figcaption>
      <h2>"Teams ready since {locale.moment_date(from, style: :month_and_day)}"</h2>
      <p class="muted">{shortfall(spans)}</p>
    </figcaption>
    <div class="plot">
      <svg
        viewBox="0 0 {width} {top}"
        preserveAspectRatio="none"
        role="img"
        aria-label="Teams over time"
      >
        for i, span in spans key i {
          (left, right) = (position(span.from, from, to), position(span.to, from, to))
          <rect
            class.below={span.teams < span.minimum}
            x={left}
            y={top - span.teams}
            width={right - left}
            height={span.teams}
          >
            <title>"{teams(span.teams)} from {locale.date_time(span.from)}"</title>
          </rect>
          <line
            class="level"
            class.below={span.teams < span.minimum}
            x1={left}
            x2={right}
            y1={top - span.teams}
            y2={top - span.teams}
          />
          <line
            class="minimum"
            x1={left}
            x2={right}
            y1={top - span.minimum}
            y2={top - span.minimum}
          />
        }
      </svg>
      for count in 0..top if count % top.ceil_div(6) == 0 {
        <span class="tick" style.bottom="{count * 100 / top}%">"{count}"</span>
      }
    </div>
    <p class="axis">
      <span>{locale.date_time(from)}</span>
      <span class="key">"Minimum"</span>
      <span>"Now"</span>
    </p>
  </figure>
}

fn position(at: Moment, from: Moment, to: Moment) -> Int {
  if to == from { return 0 }  // The clock has been set back to before the first entry.
  (at - from).ms() * width / (to - from).ms()
}

fn shortfall(spans: [Span]) -> Text {
  minutes =
    spans.filter(span => span.teams < span.minimum).sum(span => (span.to - span.from).ms()) / 60_000
  if spans.all(span => span.teams >= span.minimum) { return "Never below the minimum." }
  if minutes == 0 { return "Below the minimum for less than a minute." }
  "Below the minimum for {locale.duration(1m * minutes)} in all."
}
