import widgets/dialog
import widgets/toasts
import ../../src/people
import ../../src/roles { Role }
import ../../src/stations { ListedStation }
import ./layout { Field, FormButtons }

pub view InvitationDialog(choices: List<ListedStation>, is_admin: Bool, on.close) {
  <dialog.Dialog class="form-dialog" aria-label="Invitation" on.close={on.close()}>
    <form
      on.submit={
        await Server.people.invite(form)
        toasts.show("The invitation is on its way.", kind: :success)
        on.close()
      }
    >
      <h2>"Invite someone"</h2>
      <Field label="Their name" name="name" required autocomplete="off" autofocus/>
      <Field label="Their email" name="email" type="email" required autocomplete="off"/>
      <div class="field-pair">
        <label>
          "Their station"
          <select name="station_id">
            <option value="">"No station"</option>
            for station in choices {
              <option value={station.id}>{station.details.name}</option>
            }
          </select>
        </label>
        <label>
          "Their role"
          <select name="role">
            for role in Role.all.filter(it => is_admin or it is :member) key role {
              <option value={role}>{role.name}</option>
            }
          </select>
        </label>
      </div>
      if is_admin {
        <p class="muted">"An admin can demote or disable any other admin, including you."</p>
      }
      <FormButtons submit="Invite" on.cancel={on.close()}/>
    </form>
  </dialog.Dialog>
}
