// The dialogs that add a station and edit one.
import editing { Draft }
import widgets/dialog
import ../../share/station { StationDetails }
import ../../src/stations { ListedStation }
import ./layout { Field, FormButtons }

pub view NewStationDialog(on.close) {
  var draft = Draft<StationDetails>.blank()

  <dialog.Dialog class="form-dialog" aria-label="New station" on.close={on.close()}>
    <form
      edits={edit @draft}
      key={"new"}
      on.submit={
        _ = await Server.stations.add(form)
        on.close()
      }
    >
      <h2>"New station"</h2>
      <StationFields draft={edit @draft}/>
      <FormButtons submit="Add station" on.cancel={on.close()}/>
    </form>
  </dialog.Dialog>
}

pub view StationEditor(station: ListedStation, on.close) {
  var draft = Draft.of(station.details)

  <dialog.Dialog class="form-dialog" aria-label="Edit station" on.close={on.close()}>
    <form
      edits={edit @draft}
      key={station.id}
      on.submit={
        await Server.stations.change(station.id, form)
        on.close()
      }
    >
      <h2>"Edit station"</h2>
      <StationFields draft={edit @draft}/>
      <FormButtons submit="Save" on.cancel={on.close()}/>
    </form>
  </dialog.Dialog>
}

view StationFields(edit draft: Draft<StationDetails>) {
  <Field label="Station name" value={edit @draft.name} required autofocus/>
  <div class="field-pair">
    <Field
      label="Mark on its crates"
      value={edit @draft.mark}
      placeholder="Up to 3 letters"
      maxlength="3"
      required
    />
    <Field label="Km from the roadhouse" inputmode="numeric" value={edit @draft.km} required/>
  </div>
  <Field label="Phone or radio channel" value={edit @draft.contact} placeholder="Optional"/>
}
