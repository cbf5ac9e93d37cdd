// The dialogs in which the office invites someone, and corrects their name.
import editing { Draft }
import widgets/toasts
import ../../src/people { Person }
import ../../src/roles { Role }
import ./layout { Field, FormButtons, FormDialog }

pub table role_label(role: Role) -> Str {
  :technician => "Technician"
  :office     => "Office"
  :admin      => "Admin"
}

pub view InviteDialog(is_admin: Bool, on.close) {
  <FormDialog title="Invite someone" on.close={on.close()}>
    <form
      on.submit={
        await Server.people.invite(form)
        toasts.show("Their invitation is on its way.", kind: :success)
        on.close()
      }
    >
      <Field label="Their name" name="name" required autocomplete="off"/>
      <Field label="Their email" name="email" type="email" required autocomplete="off"/>
      <label>
        "Their role"
        <select name="role">
          for role in Role.all.filter(it => is_admin or it is :technician) key role {
            <option value={role}>{role_label(role)}</option>
          }
        </select>
      </label>
      if is_admin {
        <p class="muted">"An admin can demote or disable any other admin, including you."</p>
      }
      <FormButtons save="Invite" on.cancel={on.close()}/>
    </form>
  </FormDialog>
}

pub view RenameDialog(person: Person, on.close) {
  var draft = Draft.of(person.name)

  <FormDialog title="Rename {person.email}" on.close={on.close()}>
    <form
      edits={edit @draft}
      key={person.id}
      on.submit={
        await Server.people.rename(person.id, form)
        on.close()
      }
    >
      <Field label="Name, as it's printed on reports" value={edit @draft} required/>
      <FormButtons save="Save" on.cancel={on.close()}/>
    </form>
  </FormDialog>
}
