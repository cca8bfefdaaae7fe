// Where the chief sets the minimum, and keeps the brigade's models and sets.
import ./add_sets_form { AddSetsForm }
import ./layout { Shell }
import ./model_list { ModelList }
import ./policy_form { PolicyForm }
import ../../src/models
import ../../src/policy

view BrigadeScreen() at "/brigade" in Shell {
  live models = await Server.models.list()
  live policy = await Server.policy.current()

  <title>"Brigade"</title>
  <h1>"Brigade"</h1>
  <div class="columns">
    <PolicyForm saved={@policy}/>
    <ModelList models={@models}/>
    <AddSetsForm models={@models}/>
  </div>
}
