// The chief's form for the size of a team and the minimum.
import editing { Draft }
import widgets/toasts
import ../../share/readiness { Policy }
import ../../src/policy
import ./layout { Field }

pub view PolicyForm(saved: Policy) {
  var draft = Draft.of(saved)

  <form
    class="card"
    edits={edit @draft}
    key={1}
    on.submit={
      await Server.policy.update(form)
      toasts.show("The new figures apply from now on.", kind: :success)
    }
  >
    <hgroup>
      <h2>"Teams"</h2>
      <p>"Minor work can't start if it would leave fewer teams than the minimum."</p>
    </hgroup>
    <Field label="Sets in a team" type="number" value={edit @draft.team_size} required/>
    <Field label="Minimum number of teams" type="number" value={edit @draft.minimum} required/>
    <footer><button class="primary">"Save"</button></footer>
  </form>
}
