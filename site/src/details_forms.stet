// The forms for an exercise's title, brief, area and units.
import editing { Draft }
import router
import widgets/dialog
import ../../share/plot { Currency, Details, Units }
import ../../src/exercises { Exercise }
import ./layout { Field }

pub view NewExerciseDialog(on.close) {
  var draft = Draft<Details>.blank().preset((edit new) => {
    new.units.set(:metric)
    new.currency.set(:usd)
  })

  <dialog.AlertDialog aria-label="New exercise" on.close={on.close()}>
    <form
      edits={edit @draft}
      key="new"
      on.submit={
        id = await Server.exercises.add(form)
        router.push("/exercises/{id}/plot")
      }
    >
      <h2>"New exercise"</h2>
      <DetailsFields details={edit @draft}/>
      <footer>
        <button type="button" on.click={on.close()}>"Cancel"</button>
        <button class="primary">"Create"</button>
      </footer>
    </form>
  </dialog.AlertDialog>
}

pub view DetailsDialog(exercise: Exercise, on.close) {
  var draft = Draft.of(exercise.details)

  <dialog.AlertDialog aria-label="Details" on.close={on.close()}>
    <form
      edits={edit @draft}
      key={exercise.id}
      on.submit={
        await Server.exercises.set_details(exercise.id, form)
        on.close()
      }
    >
      <h2>"Details"</h2>
      <DetailsFields details={edit @draft}/>
      <p class="muted">"Changing the units doesn't convert the numbers that you've entered."</p>
      <footer>
        <button type="button" on.click={on.close()}>"Cancel"</button>
        <button class="primary">"Save"</button>
      </footer>
    </form>
  </dialog.AlertDialog>
}

view DetailsFields(edit details: Draft<Details>) {
  live area_unit = (@details.units.value() else Units.metric).area

  <Field label="Title" value={edit @details.title} required autofocus/>
  <label>
    "Brief for the class"
    <textarea
      rows="3"
      placeholder="Where is the plot, and what does its owner want from it?"
      value={edit @details.brief}
    ></textarea>
  </label>
  <label>
    "Measured in"
    <select value={edit @details.units}>
      for units in Units.all { <option value={units.name}>{units.label}</option> }
    </select>
  </label>
  <div class="field-pair">
    <Field label="Area ({@area_unit})" inputmode="decimal" value={edit @details.area} required/>
    <label>
      "Timber valued in"
      <select value={edit @details.currency}>
        for currency in Currency.all { <option value={currency.name}>{currency.label}</option> }
      </select>
    </label>
  </div>
}
