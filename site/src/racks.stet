// Draws the number of teams, and each model's sets dealt out into them.
import icons { Icon }
import ../../share/condition { Status }
import ../../src/cards { SetCard }
import ./parts { StatusIcon }

pub view TeamCount(teams: Int, minimum: Int, caption: Str, children: view()) {
  <div class="team-count dark" class.below={teams < minimum} class.level={teams == minimum}>
    <p class="figure" role="status">
      <strong>"{teams}"</strong>
      <span>
        if teams == 1 { " team {caption}" } else { " teams {caption}" }
      </span>
    </p>
    <div class="helmets" aria-hidden="true">
      for i in 0..max(teams, minimum) {
        <span class.missing={i >= teams} class.required={i < minimum}>
          <Icon name={icons.hard_hat}/>
        </span>
      }
    </div>
    <p class="margin">{margin(teams, minimum)}</p>
    children()
  </div>
}

fn margin(teams: Int, minimum: Int) -> Text {
  if teams == minimum { return "At the minimum of {minimum}" }
  "{(teams - minimum).abs()} {if teams < minimum { "below" } else { "above" }} the minimum of {minimum}"
}

// `tile` draws one set. The last group has an empty slot for each set that its team lacks.
pub view RackRow(
  model: Str,
  team_size: Int,
  ready: List<SetCard>,
  away: List<SetCard>,
  tile: view(SetCard),
  children: view(),
) {
  live full_teams = ready.size / team_size
  live spares = ready.size % team_size

  <div class="rack">
    <p class="model">
      <strong>{model}</strong>
      <span class="muted">" {parts.teams(@full_teams)}, {@spares} spare"</span>
    </p>
    <div class="groups">
      for i, group in ready.chunks(team_size) key i {
        is_full = group.size == team_size
        <div class="group" class.full={is_full} class.short={not is_full}>
          <div class="slots">
            for card in group { tile(card) }
            for _slot in group.size..team_size { <span class="slot"></span> }
          </div>
          <small>
            if is_full { "Complete team" } else { "{team_size - group.size} short of a team" }
          </small>
        </div>
      }
      if not away.is_empty() {
        <div class="group away">
          <div class="slots">
            for card in away { tile(card) }
          </div>
          <small>"Not counting"</small>
        </div>
      }
    </div>
    children()
  </div>
}

pub view Tile(card: SetCard) {
  <span class="tile is-{card.status.name}">
    <StatusIcon status={card.status}/>{card.number}
    if card.overdue is not none { <small>"Service overdue"</small> }
  </span>
}

pub view Legend() {
  <ul class="legend">
    for status in Status.all if status is not :retired {
      <li class="is-{status.name}"><StatusIcon status={status}/>{status.label}</li>
    }
  </ul>
}
