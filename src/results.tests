import calls { Edit }
import server/scenarios { TestClient }
import ./account { joined }
import ./classroom { cut, forester, opened, refusal, trainee }
import ./main { play }
import ./plans
import ./stages

with scenarios

data Class { id: Text, fran: TestClient, ann: TestClient, flo: TestClient }

// Ed decides to keep every tree, which counts. Flo never starts, which doesn't.
fn marked_class() -> Class {
  fran = forester()
  id = opened(fran)
  cut(fran, id, [1, 4])
  _ = fran.send(Server.plans.set_note(id, 2, Edit.of("", "It shelters the oak's stem.")))
  ann = trainee("ann", fran, id)
  cut(ann, id, [2, 3])
  cut(trainee("bo", fran, id), id, [1, 3])
  cut(trainee("cy", fran, id), id, [3, 7])
  cut(trainee("di", fran, id), id, [2, 3])
  trainee("ed", fran, id).send(Server.plans.set_finished(id, true))
  Class { id, fran, ann, flo: trainee("flo", fran, id) }
}

fn closed_class() -> Class {
  class = marked_class()
  class.fran.send(Server.stages.close(class.id))
  class
}

test "there are no results before closing, and never any for an outsider" {
  play(() => {
    Class { id, fran, ann, .. } = marked_class()
    expect refusal(ann, Server.results.of_class(id))
      == "The results are hidden until the exercise closes."
    fran.send(Server.stages.close(id))
    expect joined("mal").send(Server.results.of_class(id)) fails e and e.kind is :not_found
  })
}

test "the results count each trainee who made a plan, and not the forester" {
  play(() => {
    Class { id, fran, ann, .. } = closed_class()
    results = ann.send(Server.results.of_class(id))
    expect results == fran.send(Server.results.of_class(id))
    expect results.splits.map(it => Text("{it.tree.number}: {it.cut}-{it.kept}"))
      == ["2: 2-3", "1: 1-4", "3: 4-1", "7: 1-4", "4: 0-5"]
    expect results.targets.map(it => it.met_by) == [2, 3, 3]
    expect results.plans.map(it => it.income) == [0, 249.50, 339.50, 339.50, 599.50]
  })
}
