// The teams on each of the next days, and the sets that run out.
import locale
import ../../src/outlook { DayAhead, Shortfall }
import ./layout { Shell }
import ./parts { teams }

view OutlookScreen() at "/outlook" in Shell {
  live forecast = await Server.outlook.ahead()
  live most = max(@forecast.days.first()?.teams else 0, 1)

  <title>"Outlook"</title>
  <header>
    <hgroup>
      <h1>"Outlook"</h1>
      <p>"The next 30 days, if no more work is done. The minimum is {teams(@forecast.minimum)}."</p>
    </hgroup>
  </header>
  if @forecast.shortfall is some(shortfall) {
    <ShortfallWarning shortfall={shortfall} minimum={@forecast.minimum}/>
  }
  <ol class="days card">
    for i, ahead in @forecast.days {
      <DayRow ahead={ahead} is_today={i == 0} minimum={@forecast.minimum} most={@most}/>
    }
  </ol>
}

view DayRow(ahead: DayAhead, is_today: Bool, minimum: Int, most: Int) {
  <li class.below={ahead.teams < minimum}>
    <time datetime="{ahead.day}">
      if is_today {
        "Today"
      } else {
        "{locale.date(ahead.day, :short_weekday)} {locale.date(ahead.day, :month_and_day)}"
      }
    </time>
    <strong>{teams(ahead.teams)}</strong>
    <span class="bar" aria-hidden="true">
      <span style.width="{ahead.teams * 100 / most}%"></span>
    </span>
    <small>
      if ahead.teams < minimum { "Too few" }
    </small>
    if not ahead.stopping.is_empty() {
      <p>
        <span class="muted">
          if ahead.stopping.size == 1 { "Stops counting:" } else { "Stop counting:" }
        </span>
        for set in ahead.stopping { " " <a href="/sets/{set.id}">{set.number}</a> }
      </p>
    }
  </li>
}

pub view ShortfallWarning(shortfall: Shortfall, minimum: Int, children: view()) {
  <div class="alert warning shortfall">
    <p>
      <strong>"Below the minimum from {locale.date(shortfall.day)}."</strong>
      " If no more work is done we'll have {teams(shortfall.teams)}, and the minimum is {minimum}."
      children()
    </p>
    <p>
      "Running out by then:"
      for number in shortfall.numbers { " " <b>{number}</b> }
    </p>
  </div>
}
