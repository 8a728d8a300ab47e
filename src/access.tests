import server/access_test { Customer }
import server/request_search
import server/scenarios { TestClient, anonymous }
import server/two_worlds
import ./account { joined, signed_in }
import ../share/oak_bank
import ../share/plot { Details }
import ../share/tree { Tree }
import ./classroom { code_of, forester, opened, try_other_calls }
import ./main { play }
import ./people { id_of, invited }
import ./exercises
import ./trees
import ./targets
import ./stages
import ./results
import ./roster
import ./plans

// This fails if one class can see or change what's another's, or anyone can use what's above their
// role. It finds each export by itself. What the app is meant to share is listed here.
test "each route keeps classes apart" with scenarios {
  set_time_limit(5m)
  access_test.run(play, set_up_class, [
    :shared("/_calls/account/join"),
    :shared("/_calls/reset/*"),
    :shared("/_calls/people/*"),     // Foresters look after all the accounts.
    :shared("/_calls/stages/join"),  // A code works for whoever has it.
  ])
}

// The test above lets a `:shared` route send anything. This one plays a scene twice, changing only
// a secret, and fails if any route then sends an outsider something different. secrets.tests
// does the same for plans.
test "only foresters can tell what someone's email address is" with scenarios {
  set_time_limit(5m)
  two_worlds.run(play, worlds => {
    (admin, (bo, _)) = (signed_in("admin"), invited("bo"))
    id = opened(admin)
    take_part(bo, code_of(admin, id), "bo")
    _ = worlds.secretly_either(
      owner: admin,
      outsiders: [copy bo, anonymous()],
      () => admin.post_call(Server.people.invite("Ann", "ann@example.com", :trainee)),
      () => admin.post_call(Server.people.invite("Ann", "amy@example.com", :trainee)),
    )
    try_other_calls(bo, id, code_of(admin, id))
  })
}

test "no request breaks a rule or causes a panic" (seed: request_search.Seed) with scenarios {
  set_time_limit(10m)
  request_search.run(play, seed, set_up_class)
}

// List what a lower role may use after `except`, so that a route that's added later is refused too.
const not_for_foresters = """
  /_calls/people/* except /_calls/people/list /_calls/people/invite /_calls/people/withdraw
  /_calls/people/set_disabled
  """

const not_for_trainees = """
  /_calls/* except /_calls/account/* /_calls/reset/* /_calls/session /_calls/sign_out
  /_calls/exercises/list /_calls/exercises/one /_calls/trees/list /_calls/stages/join
  /_calls/plans/* /_calls/results/*
  """

// This is called for each of two classes, on one server. If the test can't make an export work, it
// prints a line to add here.
fn set_up_class(name: Str) -> Customer {
  (teacher, trainee) = (forester(name), joined("trainee-{name}"))
  (signed_out, admin) = (joined("old-{name}"), signed_in("admin"))
  expect signed_out.post("/_calls/sign_out", "").status() == 204
  teacher.send(Server.people.invite("guest-{name}", "guest-{name}@example.com", :trainee))
  teacher.send(Server.people.withdraw(id_of(teacher, "guest-{name}")))
  (leaver, leaver_id) = invited("left-{name}")
  admin.send(Server.people.set_role(leaver_id, :forester))
  (over, running) = (named_draft(teacher, name), named_draft(teacher, name))
  for id in [copy over, copy running] {
    teacher.send(Server.stages.open(id))
    take_part(trainee, code_of(teacher, id), name)
    _ = leaver.send(Server.stages.join(code_of(teacher, id)))
  }

  teacher.send(Server.stages.close(over))
  _ = trainee.send(Server.results.of_class(over))
  _ = teacher.send(Server.roster.list(over))
  teacher.send(Server.roster.remove(running, leaver_id))
  _ = leaver.send(Server.stages.join(code_of(teacher, running)))
  unwanted = teacher.send(Server.exercises.one(named_draft(teacher, name)))
  teacher.send(Server.exercises.delete(calls.Seen.of(unwanted)))
  teacher.send(Server.stages.open(named_draft(teacher, name)))

  // An edit that changes nothing is one that the test can send again.
  draft = named_draft(teacher, name)
  tree = copy teacher.send(Server.trees.list(draft))[1]
  _ = teacher.send(Server.trees.update(draft, tree.number, calls.Edit.of(tree, tree)))
  Customer {
    people: [copy teacher, copy trainee],
    staff: [copy admin],
    staff_only: ["/_calls/people/set_role"],
    refused: [
      (signed_out, "/_calls/account/my_name"),
      (teacher, not_for_foresters),
      (trainee, not_for_trainees),
    ],
    leavers: [(leaver, admin.new_call(Server.people.set_disabled(leaver_id, true)))],
  }
}

// The test knows a leak by the class's name, so each text has that in it.
fn named_draft(teacher: TestClient, name: Str) -> Text {
  id = teacher.send(Server.exercises.add(Details { ..oak_bank.details(), title: "{name} wood" }))
  oak = oak_bank.measured(1, "{name} oak", 50, 500, 4)
  teacher.send(Server.trees.add_all(id, [
    copy oak,
    Tree { ..oak, number: 2 },
    Tree { ..oak, number: 3 },
  ]))
  _ = teacher.send(Server.trees.update(id, 1, calls.Edit.of(oak, Tree {
    ..oak,
    east: 3,
    north: 4,
  })))

  teacher.send(Server.trees.delete(id, calls.Seen.of(Tree { ..oak, number: 2 })))
  teacher.send(Server.targets.set(id, :earn(300)))
  id
}

fn take_part(member: TestClient, code: Str, name: Str) {
  id = member.send(Server.stages.join(code))
  for number in [1, 3] { member.send(Server.plans.star(id, number)) }
  member.send(Server.plans.finish(id, Set(), starred: Set.of([1, 3])))
  for number in [1, 3] { member.send(Server.plans.set_cut(id, number, true)) }
  _ = member.send(Server.plans.set_note(id, 1, calls.Edit.of("", "{name} note")))
  member.send(Server.plans.finish(id, Set.of([1, 3])))
  member.send(Server.plans.resume(id))
}
