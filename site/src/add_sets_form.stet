// The chief's form for putting new sets on the register.
import widgets/dialog { Dialog }
import widgets/toasts
import ../../src/models { Model }
import ../../src/register { Batch }
import ./layout { DialogButtons }

pub view AddSetsForm(models: List<Model>) {
  var shown: Batch? = none
  var batches_added = 0  // Each batch gets a fresh form.

  <form class="card" key={@batches_added} on.submit={@shown = await Server.register.preview(form)}>
    <hgroup>
      <h2>"Add sets"</h2>
      <p>"A new set counts at once, so add it when it's ready for use."</p>
    </hgroup>
    if models.is_empty() {
      <p class="empty">"Add a model first."</p>
    } else {
      <label>
        "Model"
        // The key keeps the only model from staying chosen once there's a second.
        <select name="model_id" key={Int(models.size > 1)} required>
          if models.size > 1 { <option value="">"Choose a model"</option> }
          for model in models { <option value={model.id}>{model.name}</option> }
        </select>
      </label>
      <div>
        <label>
          "Numbers" <textarea name="numbers" placeholder="W-01..W-12, W-20" required></textarea>
        </label>
        <small class="muted">
          "Separate them with commas or new lines. Two dots stand for all those between."
        </small>
      </div>
      <footer><button>"Add sets"</button></footer>
    }
  </form>
  if @shown is some(batch) {
    <ConfirmBatch batch={batch} on.add={@batches_added += 1} on.close={@shown = none}/>
  }
}

view ConfirmBatch(batch: Batch, on.add, on.close) {
  live sets = batch.numbers.size.with_noun("set", "sets")

  <Dialog aria-label="Check the new sets" on.close={on.close()}>
    <form
      on.submit={
        _ = await Server.register.add(batch.model_id, batch.typed)
        toasts.show("Added {@sets}.", kind: :success)
        await on.add()
        await on.close()
      }
    >
      // If a button had the focus, a long list would open at its end, with the model out of sight.
      <h2 tabindex="-1" autofocus>"Add {@sets} of {batch.model}?"</h2>
      <p class="muted">"Each box is one set, with its number as it will be saved."</p>
      <ul class="numbers">
        for number in batch.numbers { <li>{number}</li> }
      </ul>
      <DialogButtons accept="Confirm" decline="Go back" on.cancel={on.close()}/>
    </form>
  </Dialog>
}
