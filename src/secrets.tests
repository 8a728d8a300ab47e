// Each of these plays a scene twice, changing only someone's choices, or who they are. The
// outsiders then call every route, and the test fails if they're sent anything different.
import calls { Edit }
import server/scenarios { anonymous }
import server/two_worlds
import ./account { joined }
import ./classroom { code_of, cut, forester, opened, star, trainee, try_other_calls }
import ./main { play }
import ./plans
import ./stages

with scenarios

test "before closing, a trainee can't tell whether the forester or a classmate has marked a tree" {
  set_time_limit(5m)
  is_forester = each(true, false)
  two_worlds.run(play, worlds => {
    fran = forester()
    id = opened(fran)
    (ann, bo) = (trainee("ann", fran, id), trainee("bo", fran, id))
    author = if is_forester { copy fran } else { bo }
    _ = worlds.secretly(owner: author, outsiders: [copy ann, anonymous()], () => {
      cut(author, id, [2, 7])
      star(author, id, [1])
      _ = author.send(Server.plans.set_note(id, 2, Edit.of("", "Forked")))
      author.post_call(Server.plans.finish(id, Set.of([2, 7]), starred: Set.of([1])))
    })

    try_other_calls(ann, id, code_of(fran, id))
  })
}

test "after closing, a trainee can't tell which classmate made which plan" {
  set_time_limit(5m)
  two_worlds.run(play, worlds => {
    fran = forester()
    id = opened(fran)
    (ann, bo, cy) = (trainee("ann", fran, id), trainee("bo", fran, id), trainee("cy", fran, id))
    _ = worlds.secretly_either(
      owner: fran,
      outsiders: [copy ann],
      () => {
        cut(bo, id, [1])
        star(bo, id, [2])
        cy.post_call(Server.plans.set_cut(id, 7, true))
      },
      () => {
        cut(cy, id, [1])
        star(cy, id, [2])
        bo.post_call(Server.plans.set_cut(id, 7, true))
      },
    )
    fran.send(Server.stages.close(id))
    try_other_calls(ann, id, code_of(fran, id))
  })
}

test "before or after closing, a trainee can't tell a classmate's name or email address" {
  set_time_limit(5m)
  is_closed = each(false, true)
  two_worlds.run(play, worlds => {
    fran = forester()
    id = opened(fran)
    (first_sam, code) = (trainee("sam.a", fran, id), code_of(fran, id))
    (one, another) = (joined("sam.b"), joined("sam.c"))
    _ = worlds.secretly_either(
      owner: fran,
      outsiders: [copy first_sam, anonymous()],
      () => one.post_call(Server.plans.set_cut(one.send(Server.stages.join(code)), 1, true)),
      () => another.post_call(
        Server.plans.set_cut(another.send(Server.stages.join(code)), 1, true)
      ),
    )
    if is_closed { fran.send(Server.stages.close(id)) }
    try_other_calls(first_sam, id, code)
  })
}
