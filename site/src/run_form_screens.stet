// The screens where a keeper posts a run, posts a replacement and edits a run.
import editing { Draft }
import router
import ../../share/run { RunDetails, long_day }
import ../../share/truck { Load, Truck }
import ../../src/keeping
import ./layout { Field, FormButtons, Shell }
import ./truck_picture { TruckPicture }

view NewRunScreen() at "/runs/new" in Shell {
  live last_posted = await Server.keeping.last_posted()

  // It's usually the same truck on the same road.
  var draft = Draft<RunDetails>.blank().preset((edit new) => if @last_posted is some(last) {
    new.name.set(last.name)
    new.truck.set(last.truck)
  })

  <title>"Post a run"</title>
  <form
    class="card run-form"
    edits={edit @draft}
    key={"new"}
    on.submit={
      id = await Server.keeping.post(form)
      router.push("/runs/{id}")
    }
  >
    <h1>"Post a run"</h1>
    <RunFields draft={edit @draft} load={Load {}}/>
    <FormButtons submit="Post it" on.cancel={router.push("/")}/>
  </form>
}

view ReplacementScreen(id: Text) at "/runs/{id}/replace" in Shell {
  live old_run = await Server.keeping.to_replace(id)
  var draft = Draft<RunDetails>.blank().preset((edit new) => {
    new.name.set(@old_run.details.name)
    new.truck.set(@old_run.details.truck)
    new.note.set(@old_run.details.note)
  })

  <title>"Post a replacement"</title>
  <form
    class="card run-form"
    edits={edit @draft}
    key={id}
    on.submit={
      new_id = await Server.keeping.post_replacement(id, form)
      router.push("/runs/{new_id}")
    }
  >
    <h1>"Post a replacement"</h1>
    <p>
      "The reservations and waiting orders come over from {@old_run.details.name}, {long_day(@old_run.details.day)}. The app tries to email the stations that have space."
    </p>
    <RunFields draft={edit @draft} load={@old_run.load}/>
    <FormButtons submit="Post it" on.cancel={router.push("/runs/{id}")}/>
  </form>
}

view EditRunScreen(id: Text) at "/runs/{id}/edit" in Shell {
  live run = await Server.keeping.to_edit(id)
  var draft = Draft.of(@run.details)

  <title>"Edit the run"</title>
  <form
    class="card run-form"
    edits={edit @draft}
    key={id}
    on.submit={
      await Server.keeping.change(id, form)
      router.push("/runs/{id}")
    }
  >
    <h1>"Edit the run"</h1>
    <RunFields draft={edit @draft} load={@run.load}/>
    if @run.stage is :closed {
      <p class="alert">"This run is closed, so its truck has to stay as it is."</p>
    }
    <FormButtons submit="Save" on.cancel={router.push("/runs/{id}")}/>
  </form>
}

view RunFields(edit draft: Draft<RunDetails>, load: Load) {
  <div class="field-pair">
    <Field label="Name" value={edit @draft.name} placeholder="Tanami run" required/>
    <Field label="Day it goes" type="date" value={edit @draft.day} required/>
    <Field label="Cargo rows" inputmode="numeric" value={edit @draft.truck.rows} required/>
    <Field
      label="Crates in a row"
      inputmode="numeric"
      value={edit @draft.truck.crates_per_row}
      required
    />
  </div>
  if @draft.truck.value() is some(truck) { <TruckPreview truck={truck} load={load}/> }
  <Field label="Note for the stations" value={edit @draft.note} placeholder="Optional"/>
}

view TruckPreview(truck: Truck, load: Load) {
  if truck.fits(load) {
    <TruckPicture truck={truck} load={load}/>
    <small class="centered">
      "It holds up to {(truck.rows * truck.crates_per_row).with_noun("crate", "crates")}."
    </small>
  } else {
    <p class="alert danger">
      "What's reserved would need {truck.rows_needed(load)} rows of that size."
    </p>
  }
}
