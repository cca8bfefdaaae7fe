// What the chief can do to one set: correct its entry or its date, retire it or bring it back.
import calls { Seen }
import editing { Draft }
import widgets/dialog { Dialog }
import widgets/toasts
import ../../src/cards { SetCard, Sight }
import ../../src/models
import ../../src/register { Details }
import ./layout { DialogButtons, Field }
import ./parts { effect_text, teams }
import ./schedule_forms { LastServiceForm, is_confirmed }

type OpenForm = correct | last_service | retire

pub view SetAdmin(card: SetCard, minimum: Int) {
  live decision = calls.deciding_on(card.sight)
  var open_form: OpenForm? = none

  fn restore() {
    effect = await Server.register.restore(@decision.seen)
    toasts.show("{card.number} is back, and needs a mechanic's check. {effect_text(effect)}.")
  }

  <div class="row">
    <button on.click={@open_form = :correct}>"Correct its entry"</button>
    if not card.is_serviced_here {
      <button on.click={@open_form = :last_service}>"Enter last service"</button>
    }
    if card.status is :retired {
      <button on.click={await restore()}>"Return to service"</button>
    } else {
      <button on.click={@open_form = :retire}>"Retire"</button>
    }
  </div>
  if @open_form is some(:correct) { <CorrectForm card={card} on.close={@open_form = none}/> }
  if @open_form is some(:last_service) {
    <LastServiceForm chosen={[card]} on.close={@open_form = none}/>
  }
  if @open_form is some(:retire) {
    <RetireForm card={card} minimum={minimum} seen={@decision.seen} on.close={@open_form = none}/>
  }
}

view CorrectForm(card: SetCard, on.close) {
  live all_models = Server.models.list()
  var draft = Draft.of(Details { number: card.number, model_id: card.model_id })

  <Dialog aria-label="Correct the entry" on.close={on.close()}>
    <form
      edits={edit @draft}
      key={card.id}
      on.submit={
        // allow(unchecked-edit): A preview saves nothing.
        shown = await Server.register.preview_correction(card.id, form)
        if await is_confirmed(shown) {
          await Server.register.correct(card.id, shown, form)
          await on.close()
        }
      }
    >
      <h2>"Correct the entry"</h2>
      <Field label="Number" value={edit @draft.number} required/>
      if @all_models is some(choices) {
        <label>
          "Model"
          <select value={edit @draft.model_id}>
            for model in choices { <option value={model.id}>{model.name}</option> }
          </select>
        </label>
      }
      <DialogButtons accept="Save" on.cancel={on.close()}/>
    </form>
  </Dialog>
}

view RetireForm(card: SetCard, minimum: Int, seen: Seen<Sight>, on.close) {
  <Dialog aria-label="Retire {card.number}" on.close={on.close()}>
    <form
      on.submit={
        _ = await Server.register.retire(seen, form)
        await on.close()
      }
    >
      <h2>"Retire {card.number}?"</h2>
      <p>"It leaves the desk, and keeps its history and its open defects."</p>
      if card.sight.costs_a_team {
        <p class="alert warning">
          "This leaves {teams(card.effect.after)}, and your minimum is {minimum}."
        </p>
      }
      <Field label="Reason" name="reason" required/>
      <DialogButtons accept="Retire it" is_destructive={true} on.cancel={on.close()}/>
    </form>
  </Dialog>
}
