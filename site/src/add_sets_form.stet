// The chief's form for putting new sets on the register.
import widgets/toasts
import ../../src/models { Model }
import ../../src/register

pub view AddSetsForm(models: List<Model>) {
  <form
    class="card"
    on.submit={
      ids = await Server.register.add(form)
      toasts.show("Added {ids.size.with_noun("set", "sets")}.", kind: :success)
      form.reset()
    }
  >
    <hgroup>
      <h2>"Add sets"</h2>
      <p>"A new set counts at once, so add it when it's ready for use."</p>
    </hgroup>
    if models.is_empty() {
      <p class="empty">"Add a model first."</p>
    } else {
      <label>
        "Model"
        <select name="model_id" required>
          for model in models { <option value={model.id}>{model.name}</option> }
        </select>
      </label>
      <div>
        <label>
          "Numbers" <textarea name="numbers" placeholder="W-01..W-12, W-20" required></textarea>
        </label>
        <small class="muted">
          "Separate them with commas. Two dots stand for all those between."
        </small>
      </div>
      <footer><button>"Add sets"</button></footer>
    }
  </form>
}
