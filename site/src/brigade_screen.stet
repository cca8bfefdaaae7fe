// Where the chief keeps the brigade's models and sets.
import ./add_sets_form { AddSetsForm }
import ./layout { Shell }
import ./model_list { ModelList }
import ../../src/models

view BrigadeScreen() at "/" in Shell {
  live models = await Server.models.list()

  <title>"Brigade"</title>
  <h1>"Brigade"</h1>
  <div class="columns">
    <ModelList models={@models}/>
    <AddSetsForm models={@models}/>
  </div>
}
