// The dialogs in which the chief sets a model's service interval, or enters sets' last service.
import calls
import editing { Draft }
import locale
import time { Date }
import widgets/dialog { Dialog }
import widgets/toasts
import ../../src/cards { SetCard }
import ../../src/impact { Impact }
import ../../src/models { Model }
import ../../src/schedule { Dated }
import ./layout { DialogButtons, Field }
import ./parts { effect_text }

// Asks first, if a change would make sets overdue.
pub fn is_confirmed(impact: Impact?) -> Bool {
  Impact { numbers, effect } = impact else return true
  await dialog.confirm(
    "Make {numbers.size.with_noun("set", "sets")} overdue?",
    detail: "{locale.list(numbers)} would be overdue at once. {effect_text(effect)}. Only a service and a second signature can undo that.",
    accept: "Confirm",
    decline: "Go back",
    is_destructive: true,
  )
}

pub view IntervalForm(model: Model, on.close) {
  var draft = Draft.of(model.interval)

  <Dialog aria-label="Service interval" on.close={on.close()}>
    <form
      edits={edit @draft}
      key={model.id}
      on.submit={
        shown = await Server.schedule.preview_interval(model.id, form)
        if await is_confirmed(shown) {
          await Server.schedule.set_interval(model.id, shown, form)
          await on.close()
        }
      }
    >
      <h2>"How often is {model.name} serviced?"</h2>
      <Field label="Days between services" inputmode="numeric" value={edit @draft}/>
      <small class="muted">
        "From 14 to 730. Leave it blank, and no set of this model falls due."
      </small>
      <DialogButtons accept="Save interval" on.cancel={on.close()}/>
    </form>
  </Dialog>
}

pub view LastServiceForm(chosen: List<SetCard>, on.save, on.close) {
  // These don't follow `chosen`, so the dialog is about the sets and the dates that it opened with.
  var sets = chosen.map(card => Dated {
    id: card.id,
    last_service: card.last_service,
    times_dated: card.times_dated,
  })

  var subject: Text = if chosen is [only] { only.number } else { "{chosen.size} sets" }

  // A date that has changed refuses one save, and the next may replace it.
  fn save_or_tell(day: Date) {
    (await save(day)) catch e {
      if e.code != "dates_changed" { fail e }
      redated = await Server.schedule.redated(@sets)
      @sets = redated.sets
      fail calls.invalid(redated.message)
    }
  }

  fn save(day: Date) {
    shown = await Server.schedule.preview_last_service(@sets, day)
    if not await is_confirmed(shown) { return }
    await Server.schedule.set_last_service(@sets, day, shown)
    toasts.show("Saved the last service of {@subject}.", kind: :success)
    await on.save()
    await on.close()
  }

  <Dialog aria-label="Enter the last service" on.close={on.close()}>
    <form on.submit={await save_or_tell(form)}>
      <h2>"Enter the last service of {@subject}"</h2>
      <Field label="Last service" name="day" type="date" required/>
      <DialogButtons accept="Save date" on.cancel={on.close()}/>
    </form>
  </Dialog>
}
