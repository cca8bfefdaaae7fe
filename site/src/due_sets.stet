// The button with which a mechanic takes a model's due sets, and the dialog that shows them first.
import locale
import widgets/dialog { Dialog }
import widgets/toasts
import ../../src/desk { Rack }
import ../../src/due_sets { DueSet, DueSets }
import ../../src/trolley
import ./layout { DialogButtons }
import ./parts { Day, MustWait, StatusBadge, effect_text, teams }

pub view TakeDueSets(rack: Rack, minimum: Int) {
  // This doesn't follow other people's changes, so what's confirmed is what was read.
  var shown: DueSets? = none
  var refusals = 0  // Each opens the dialog afresh, at its top.

  fn show() {
    @shown = await Server.trolley.preview(rack.model_id)
    @refusals = 0
  }

  fn confirm(due_sets: DueSets) {
    effect = (await Server.trolley.start(due_sets)) catch e {
      if e.code != "sets_changed" { fail e }
      @shown = await Server.trolley.preview(rack.model_id)
      @refusals += 1
      return
    }

    taken = due_sets.sets.filter(due => not due.must_wait).map(due => Text(due.number))
    verb = if taken.size == 1 { "is" } else { "are" }
    toasts.show("{locale.list(taken)} {verb} on your bench. {effect_text(effect)}.", duration: 10s)
    @shown = none
  }

  if rack.offers_due_sets {
    <button class="take" aria-label="Take due sets: {rack.model}" on.click={await show()}>
      "Take due sets"
    </button>
  }
  if @shown is some(due_sets) {
    <Dialog key={@refusals} aria-label="Due sets of {rack.model}" on.close={@shown = none}>
      <form on.submit={await confirm(due_sets)}>
        // If a button had the focus, a long list would open at its end.
        <h2 tabindex="-1" autofocus>{heading(due_sets, rack.model)}</h2>
        if @refusals > 0 {
          <p class="alert warning" role="alert">
            "Nothing was taken, since things have changed. This is how they stand now."
          </p>
        }
        <Contents due_sets={due_sets} minimum={minimum}/>
        if due_sets.sets.all(due => due.must_wait) {
          <footer><button type="button" on.click={@shown = none}>"Go back"</button></footer>
        } else {
          <DialogButtons accept="Confirm" decline="Go back" on.cancel={@shown = none}/>
        }
      </form>
    </Dialog>
  }
}

fn heading(due_sets: DueSets, model: Str) -> Text {
  going = due_sets.sets.count(due => not due.must_wait)
  if due_sets.sets.is_empty() { return "No {model} is due any more" }
  if going == 0 { return "The due sets of {model} must wait" }
  "Take {going.with_noun("set", "sets")} of {model}?"
}

view Contents(due_sets: DueSets, minimum: Int) {
  live effect = due_sets.effect
  live waiting = due_sets.sets.count(due => due.must_wait)

  if not due_sets.sets.is_empty() {
    <dl class="teams">
      <div><dt>"Before"</dt><dd>{teams(@effect.before)}</dd></div>
      <div class.lower={@effect.after < @effect.before}>
        <dt>"After"</dt><dd>{teams(@effect.after)}</dd>
      </div>
    </dl>
    if @waiting > 0 {
      <p class="why">
        "{@waiting.with_noun("set stays", "sets stay")} on the rack, since minor work can't leave fewer teams than the minimum of {minimum}."
      </p>
    }
    <ol class="due-sets">
      for due in due_sets.sets { <DueRow due={due}/> }
    </ol>
  }
}

view DueRow(due: DueSet) {
  <li class.waiting={due.must_wait}>
    <strong>{due.number}</strong>
    if due.status is :unusable { <StatusBadge status={due.status}/> }
    if due.must_wait { <MustWait/> }
    <span class="date" class.danger={due.is_overdue}>
      if due.is_overdue { "Overdue, was due " } else { "Due " }
      <Day day={due.due_on}/>
    </span>
  </li>
}
