// What a mechanic can do with a set. The server says which of these to offer.
import calls
import locale
import widgets/dialog
import widgets/toasts
import ../../src/bench
import ../../src/cards { SetCard }
import ./bench_forms { RepairForm, SendBackForm }
import ./parts { effect_text, teams }

type OpenForm = repair | send_back

pub view BenchButtons(card: SetCard) {
  live decision = calls.deciding_on(card.sight)
  live is_own_repair = card.actions.has(:send_back) and not card.actions.has(:sign_in)
  var open_form: OpenForm? = none

  fn start() {
    if card.sight.costs_a_team {
      detail = "{card.model} has no spare, so this leaves {teams(card.effect.after)} until it's signed back in."
      if not await dialog.confirm(
        "Take {card.number} and break up a team?",
        detail: detail,
        accept: "Take it",
      ) {
        return
      }
    }

    effect = await Server.bench.start(@decision.seen)
    toasts.show("{card.number} is on your bench. {effect_text(effect)}.")
  }

  fn take_over() {
    detail = "Neither you nor anyone who had it before will be able to sign it in."
    if await dialog.confirm("Take over {card.number}?", detail: detail, accept: "Take it over") {
      await Server.bench.take_over(@decision.seen)
    }
  }

  fn sign_in() {
    if await dialog.confirm(
      "Sign {card.number} back in?",
      detail: signing_text(card),
      accept: "I've checked it",
    ) {
      effect = await Server.bench.sign_in(@decision.seen)
      toasts.show("{card.number} is signed in. {effect_text(effect)}.", kind: :success)
    }
  }

  if card.actions.has(:start) and not card.must_wait {
    <Button
      card={card}
      label={if card.status is :ready { "Take for service" } else { "Take to bench" }}
      on.click={await start()}
    />
  }
  if card.actions.has(:take_over) {
    <Button card={card} label="Take over" on.click={await take_over()}/>
  }
  if card.is_last_signer {
    <small class="muted">
      "You can't take it over, since no other mechanic could then sign it in."
    </small>
  }
  if card.actions.has(:record) {
    <Button card={card} label="Record repair" on.click={@open_form = :repair}/>
  }
  if @is_own_repair {
    <small class="muted">"Another mechanic has to sign in your work."</small>
  }
  if card.actions.has(:send_back) {
    <Button
      card={card}
      label={if @is_own_repair { "Reopen" } else { "Send back" }}
      class="ghost"
      on.click={@open_form = :send_back}
    />
  }
  if card.actions.has(:sign_in) {
    <Button card={card} label="Sign back in" on.click={await sign_in()}/>
  }

  match @open_form {
    some(:repair) => <RepairForm card={card} seen={@decision.seen} on.close={@open_form = none}/>
    some(:send_back) => <SendBackForm
      card={card}
      seen={@decision.seen}
      on.close={@open_form = none}
    />
    none => {}
  }
}

fn signing_text(card: SetCard) -> Text {
  outcome = if card.stays_unusable {
    "It's still unusable, and won't count."
  } else if card.stays_overdue {
    "Its service will be overdue, so it won't count."
  } else {
    "It will count again."
  }

  work = if card.job?.serviced_on is some(day) {
    "the periodic service of {locale.date(day)}"
  } else {
    "the work"
  }

  "You're signing that you've checked {work}. {outcome}"
}

// A list has many of each button, so its full name has the set's number too.
view Button(card: SetCard, label: Str, ...button) {
  <button aria-label="{label}: {card.number}" ...>{label}</button>
}
