// The dialogs in which the chief invites someone, or corrects a name.
import editing { Draft }
import widgets/dialog { Dialog }
import widgets/toasts
import ../../src/people { Person }
import ../../src/roles { Role }
import ./layout { DialogButtons, Field }

pub view InviteForm(on.close) {
  <Dialog aria-label="Invite someone" on.close={on.close()}>
    <form
      on.submit={
        await Server.people.invite(form)
        toasts.show("They've been sent a link, which works for a week.", kind: :success)
        await on.close()
      }
    >
      <h2>"Invite someone"</h2>
      <Field label="Their name" name="name" required autocomplete="off"/>
      <Field label="Their email" name="email" type="email" required autocomplete="off"/>
      <label>
        "Their role"
        <select name="role">
          for role in Role.all { <option value={role}>{role.name}</option> }
        </select>
      </label>
      <p class="muted">"A chief can demote or disable any other chief, including you."</p>
      <DialogButtons accept="Invite" on.cancel={on.close()}/>
    </form>
  </Dialog>
}

pub view NameForm(person: Person, on.close) {
  var draft = Draft.of(person.name)

  <Dialog aria-label="Correct the name" on.close={on.close()}>
    <form
      edits={edit @draft}
      key={person.id}
      on.submit={
        await Server.people.rename(person.id, form)
        await on.close()
      }
    >
      <h2>"Correct the name"</h2>
      <Field label="Their name" value={edit @draft} required/>
      <p class="muted">
        "The log will record this, and show the new name on their earlier entries too."
      </p>
      <DialogButtons accept="Save" on.cancel={on.close()}/>
    </form>
  </Dialog>
}
