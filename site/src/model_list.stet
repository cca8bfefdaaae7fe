// The chief's list of models, with forms to add, rename and remove one, and to set its interval.
import editing { Draft }
import ../../src/models { Model }
import ./schedule_forms { IntervalForm }

pub view ModelList(models: List<Model>) {
  <div class="card stack">
    <hgroup>
      <h2>"Models"</h2>
      <p>"Sets of different models never add up to a team."</p>
    </hgroup>
    if not models.is_empty() {
      <ul class="list models">
        for model in models { <ModelRow model={model}/> }
      </ul>
    }
    <form
      class="row"
      on.submit={
        _ = await Server.models.add(form)
        form.reset()
      }
    >
      <div>
        <input name="name" aria-label="New model" placeholder="Such as Faser W-70" required/>
      </div>
      <button>"Add model"</button>
    </form>
  </div>
}

view ModelRow(model: Model) {
  var is_renaming = false
  var is_setting_interval = false

  <li tabindex="-1">
    if @is_renaming {
      <RenameForm model={model} on.close={@is_renaming = false}/>
    } else {
      <div>
        <strong>{model.name}</strong><small>{model.set_count.with_noun("set", "sets")}</small>
        if model.interval is some(days) { <small>"Service every {days} days"</small> }
      </div>
      if model.set_count == 0 {
        <button
          class="ghost small"
          aria-label="Remove {model.name}"
          on.click={await Server.models.remove(model.id)}
        >
          "Remove"
        </button>
      }
      <button class="ghost small" aria-label="Rename {model.name}" on.click={@is_renaming = true}>
        "Rename"
      </button>
      <button
        class="ghost small"
        aria-label="Service interval of {model.name}"
        on.click={@is_setting_interval = true}
      >
        "Interval"
      </button>
    }
    if @is_setting_interval {
      <IntervalForm model={model} on.close={@is_setting_interval = false}/>
    }
  </li>
}

view RenameForm(model: Model, on.close) {
  var draft = Draft.of(model.name)

  <form
    class="row"
    edits={edit @draft}
    key={model.id}
    on.submit={
      await Server.models.rename(model.id, form)
      on.close()
    }
  >
    <div><input aria-label="Model's name" value={edit @draft} required autofocus/></div>
    <button>"Save name"</button>
    <button type="button" class="ghost" on.click={on.close()}>"Cancel"</button>
  </form>
}
