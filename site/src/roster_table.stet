// How each trainee is getting on, for their forester.
import icons { Icon }
import extra/data_table
import widgets/dialog
import ../../src/exercises { Exercise }
import ../../src/roster { Status, Trainee }
import ./figures
import ./scorecard { VerdictBadge }

pub view RosterTable(exercise: Exercise, trainees: List<Trainee>) {
  live columns = [
    data_table.column("name", "Trainee"),
    data_table.column("email", "Email", cell_class: "email"),
    data_table.column("status", "Progress", cell_class: "card-top"),
    data_table.column("cut_count", "Trees cut"),
    data_table.column("income", "Harvest"),
    data_table.column("wildlife_kept", "Wildlife kept"),
    data_table.column("differences", "Differences"),
    data_table.column("verdict", "Verdict"),
    data_table.actions_column("Remove"),
  ]
  live table = data_table.table(trainees, trainee => trainee.id, @columns, default_sort: "name")

  <data_table.Table table={@table} label="Trainees">
    view cell(trainee, field) {
      <TraineeCell exercise={exercise} trainee={trainee} field={field}/>
    }
  </data_table.Table>
  if @table.page_count > 1 { <data_table.Footer table={@table}/> }
}

view TraineeCell(exercise: Exercise, trainee: Trainee, field: Str) {
  match field {
    "name" => <a href="/exercises/{exercise.id}/plans/{trainee.id}">{trainee.name}</a>
    "email" => "{trainee.email}"
    "status" => <StatusDot status={trainee.status}/>
    "cut_count" => "{trainee.cut_count}"
    "income" => "{figures.money(trainee.income, exercise.details)}"
    "wildlife_kept" => "{trainee.wildlife_kept}"
    "differences" => if trainee.differences is some(count) { "{count}" }
    "verdict" if trainee.status is not :not_started => {
      <VerdictBadge
        verdict={trainee.verdict}
        met={trainee.targets_met}
        target_count={exercise.targets.size}
      />
    }
    "actions" if exercise.stage is :open => <RemoveButton id={exercise.id} trainee={trainee}/>
    else => {}
  }
}

view StatusDot(status: Status) {
  match status {
    :not_started => <span class="status">"Not started"</span>
    :unfinished => <span class="status warning">"Unfinished"</span>
    :finished => <span class="status success">"Finished"</span>
  }
}

view RemoveButton(id: Text, trainee: Trainee) {
  fn remove() {
    detail = "Their plan is deleted, and the class gets a new code."
    if await dialog.confirm(
      "Remove {trainee.name} ({trainee.email})?",
      detail: detail,
      accept: "Remove them",
      is_destructive: true,
    ) {
      await Server.roster.remove(id, trainee.id)
    }
  }

  <button class="icon ghost small" aria-label="Remove {trainee.name}" on.click={await remove()}>
    <Icon name={icons.user_minus}/>
  </button>
}
