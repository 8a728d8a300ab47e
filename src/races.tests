// People acting at the same moment. A scene is too long for `simulate` to try it in many orders, so
// each test takes a seed, and gets another order for each.
import calls { Edit, Seen }
import sim
import tasks
import server/scenarios { Reply }
import ../share/oak_bank
import ./account { joined }
import ./classroom { code_of, cut_by, forester, opened, starred_by, trainee, trainee_id }
import ./exercises
import ./main { play }
import ./plans
import ./results
import ./roster
import ./stages
import ./trees
import ./targets

with scenarios

// Makes the calls together, some with a head start, and returns their statuses.
fn race(count: Size, call: concurrent fn(Int) -> Reply) -> List<Int> {
  simulate(only: [], () => tasks.map_index(count, i => {
    sim.sleep(1ms * Sim.below(3))
    Int(call(i).status())
  }))
}

test "when ticks race with closing, the results count just those that were accepted" (
  _seed: sim.Seed,
) {
  set_time_limit(5m)
  play(() => {
    fran = forester()
    id = opened(fran)
    class = ["ann", "bo", "cy"].map(name => trainee(name, fran, id))
    statuses = race(4, i => {
      if i == 3 {
        fran.post_call(Server.stages.close(id))
      } else {
        class[i].post_call(Server.plans.set_cut(id, 1, true))
      }
    })

    expect statuses[3] == 200
    for i, member in class {
      if statuses[i] == 200 {
        expect cut_by(member, id) == [1]
      } else {
        expect statuses[i] == 403 and cut_by(member, id).is_empty()
      }
    }

    accepted = statuses[..3].count(status => status == 200)
    expect fran.send(Server.results.of_class(id)).splits.sum(split => split.cut) == accepted
  })
}

test "ticks from several devices at once are all saved" (_seed: sim.Seed) {
  set_time_limit(5m)
  play(() => {
    fran = forester()
    id = opened(fran)
    ann = trainee("ann", fran, id)
    expect race(4, i => ann.post_call(Server.plans.set_cut(id, i + 1, true)))
      == [200, 200, 200, 200]
    expect cut_by(ann, id) == [1, 2, 3, 4]
  })
}

test "a tree that one device stars as another ticks it ends up as just one of those" (
  _seed: sim.Seed,
) {
  set_time_limit(5m)
  play(() => {
    fran = forester()
    id = opened(fran)
    ann = trainee("ann", fran, id)
    statuses = race(3, i => match i {
      0 => ann.post_call(Server.plans.star(id, 1))
      1 => ann.post_call(Server.plans.set_cut(id, 1, true))
      else => ann.post_call(Server.plans.star(id, 2))
    })

    (ticked, starred) = (cut_by(ann, id), starred_by(ann, id))
    expect statuses == [200, 200, 200]
    expect (ticked == [1] and starred == [2]) or (ticked.is_empty() and starred == [1, 2])
  })
}

test "of a trainee joining and the forester going back to a draft, just one succeeds" (
  _seed: sim.Seed,
) {
  set_time_limit(5m)
  play(() => {
    (fran, ann) = (forester(), joined("ann"))
    id = opened(fran)
    code = code_of(fran, id)
    statuses = race(2, i => {
      if i == 0 {
        ann.post_call(Server.stages.join(code))
      } else {
        fran.post_call(Server.stages.return_to_draft(id))
      }
    })

    exercise = fran.send(Server.exercises.one(id))
    if exercise.stage is :draft {
      expect statuses == [400, 200] and exercise.trainee_count == 0
    } else {
      expect statuses == [200, 400] and exercise.trainee_count == 1
    }
  })
}

test "a trainee who ticks and joins again as they're being removed stays out" (_seed: sim.Seed) {
  set_time_limit(5m)
  play(() => {
    fran = forester()
    id = opened(fran)
    (mal, code) = (trainee("mal", fran, id), code_of(fran, id))
    mal_id = trainee_id("mal", fran, id)
    statuses = race(3, i => match i {
      0 => fran.post_call(Server.roster.remove(id, mal_id))
      1 => mal.post_call(Server.plans.set_cut(id, 1, true))
      else => mal.post_call(Server.stages.join(code))
    })

    expect statuses is [200, 200 | 404, 200 | 400]
    expect fran.send(Server.roster.list(id)).is_empty()
    expect mal.send(Server.exercises.list()).is_empty()
  })
}

test "of opening an exercise and deleting its only tree, just one succeeds" (_seed: sim.Seed) {
  set_time_limit(5m)
  play(() => {
    (fran, oak) = (forester(), copy oak_bank.stand()[0])
    id = fran.send(Server.exercises.add(oak_bank.details()))
    fran.send(Server.trees.add(id, oak))
    fran.send(Server.targets.set(id, :earn(1)))
    statuses = race(2, i => {
      if i == 0 {
        fran.post_call(Server.stages.open(id))
      } else {
        fran.post_call(Server.trees.delete(id, Seen.of(oak)))
      }
    })

    exercise = fran.send(Server.exercises.one(id))
    if exercise.stage is :open {
      expect statuses == [200, 403] and exercise.tree_count == 1
    } else {
      expect statuses == [400, 200] and exercise.tree_count == 0
    }
  })
}

test "of two devices changing one name, just one succeeds, and a tick beside them is saved" (
  _seed: sim.Seed,
) {
  set_time_limit(5m)
  play(() => {
    fran = forester()
    id = opened(fran)
    ann = trainee("ann", fran, id)
    statuses = race(3, i => match i {
      0 => ann.post_call(Server.account.set_name(Edit.of("ann", "Anna")))
      1 => ann.post_call(Server.account.set_name(Edit.of("ann", "Annie")))
      else => ann.post_call(Server.plans.set_cut(id, 1, true))
    })

    name = ann.send(Server.account.my_name())
    expect (name == "Anna" and statuses == [200, 400, 200])
      or (name == "Annie" and statuses == [400, 200, 200])
    expect cut_by(ann, id) == [1]
  })
}
