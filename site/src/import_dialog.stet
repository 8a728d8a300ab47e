// Adds many trees at once, from a spreadsheet.
import calls
import icons { Icon }
import uploads
import widgets/dialog
import ../../share/plot { Details }
import ../../share/tally_sheet
import ../../share/tree { Tree }
import ../../src/trees

type Reading = blank | found(List<Tree>) | refused(reason: Text)

fn read_sheet(text: Str, plot: Details) -> Reading {
  if text.is_blank() { return :blank }
  :found(tally_sheet.read_trees(text, plot) catch e { return :refused(e.reason) })
}

const example = """
  number,species,diameter,value,wildlife,protected,east,north
  1,Oak,52.5,410,6,no,3.2,14
  2,Beech,88,35,18,yes,9,21.5
  """

pub view ImportDialog(id: Text, plot: Details, on.close) {
  var sheet = ""
  live reading = read_sheet(@sheet, plot)

  fn open_file(files: [File]) {
    file = files.first() else return
    @sheet = await Files.read_text(file)
      else fail calls.invalid("That file can't be read. Save it as “CSV UTF-8”, and try again.")
  }

  fn save() {
    :found(found) = @reading else return
    await Server.trees.add_all(id, found)
    await on.close()
  }

  <dialog.AlertDialog aria-label="Import trees" class="roomy" on.close={on.close()}>
    <form on.submit={await save()}>
      <h2>"Import trees"</h2>
      <p class="muted">
        "Paste the cells from your spreadsheet, with their headings. The last three columns are optional."
      </p>
      <uploads.DropZone class="stack" on.files={await open_file(value)}>
        <textarea
          class="tally"
          aria-label="Rows to import"
          placeholder={example}
          spellcheck="false"
          value={edit @sheet}
        ></textarea>
        <uploads.FileButton
          accept=".csv,.tsv,.txt"
          multiple={false}
          on.files={await open_file(value)}
        >
          <Icon name={icons.upload}/>
          "Or choose a CSV file"
        </uploads.FileButton>
      </uploads.DropZone>
      <div role="status">
        match @reading {
          :blank => {}
          :refused(reason) => <p class="alert danger">{reason}</p>
          :found(found) => <p class="alert success">{summary(found)}</p>
        }
      </div>
      <footer>
        <button type="button" on.click={on.close()}>"Cancel"</button>
        <button class="primary" disabled={@reading is not :found(_)}>"Add these trees"</button>
      </footer>
    </form>
  </dialog.AlertDialog>
}

fn summary(found: [Tree]) -> Text {
  protected = found.count(tree => tree.is_protected)
  "Found {found.size.with_noun("tree", "trees")}, with {protected} protected."
}
