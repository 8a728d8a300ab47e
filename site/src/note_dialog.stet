// Where someone writes down why they would cut a tree, or keep it.
import editing { Draft }
import widgets/dialog
import ../../share/tree { TreeNumber }
import ../../src/exercises { Exercise }
import ../../src/plans { Note }

pub view NoteDialog(exercise: Exercise, number: TreeNumber, note: Note, on.close) {
  var draft = Draft.of(note)

  <dialog.AlertDialog aria-label="Your note" on.close={on.close()}>
    <form
      edits={edit @draft}
      key={number}
      on.submit={
        await Server.plans.set_note(exercise.id, number, form)
        on.close()
      }
    >
      <h2>"Tree {number}"</h2>
      <label>
        "Why would you cut it, or keep it?"
        <textarea rows="3" value={edit @draft} autofocus></textarea>
      </label>
      <small class="muted">
        if exercise.is_mine {
          "The class can read this after closing."
        } else {
          "Only you and {exercise.forester} can read this."
        }
      </small>
      <footer>
        <button type="button" on.click={on.close()}>"Cancel"</button>
        <button class="primary">"Save"</button>
      </footer>
    </form>
  </dialog.AlertDialog>
}
