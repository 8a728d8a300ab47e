// What the scenes share: Fran the forester, and her exercise at Oak Bank.
import calls { Edit, ExportCall, Seen }
import server/scenarios { TestClient }
import ../share/oak_bank
import ../share/tree { TreeNumber }
import ./account { joined }
import ./exercises
import ./people { invited }
import ./trees
import ./targets
import ./stages
import ./plans
import ./roster

pub fn forester(name: Str = "fran") -> TestClient { invited(name, :forester).0 }

// Returns the id of a new draft that has Oak Bank's trees.
pub fn drafted(owner: TestClient) -> Text {
  id = owner.send(Server.exercises.add(oak_bank.details()))
  owner.send(Server.trees.add_all(id, oak_bank.stand()))
  for target in oak_bank.targets() { owner.send(Server.targets.set(id, target)) }
  id
}

pub fn opened(owner: TestClient) -> Text {
  id = drafted(owner)
  owner.send(Server.stages.open(id))
  id
}

pub fn opened_sample(owner: TestClient) -> Text {
  id = owner.send(Server.exercises.add_sample())
  owner.send(Server.stages.open(id))
  id
}

pub fn code_of(owner: TestClient, id: Str) -> Text {
  owner.send(Server.exercises.one(id)).code else panic("it's still a draft")
}

// Returns someone who has made an account and joined the exercise.
pub fn trainee(name: Str, owner: TestClient, id: Str) -> TestClient {
  newcomer = joined(name)
  _ = newcomer.send(Server.stages.join(code_of(owner, id)))
  newcomer
}

pub fn trainee_id(name: Str, owner: TestClient, id: Str) -> Text {
  owner.send(Server.roster.list(id)).first_where(it => it.name == name)?.id
    else panic("they haven't joined")
}

pub fn cut(user: TestClient, id: Str, numbers: [TreeNumber]) {
  for number in numbers { user.send(Server.plans.set_cut(id, number, true)) }
}

pub fn cut_by(user: TestClient, id: Str) -> List<Int> {
  user.send(Server.plans.mine(id)).cut.keys().sorted()
}

pub fn star(user: TestClient, id: Str, numbers: [TreeNumber]) {
  for number in numbers { user.send(Server.plans.star(id, number)) }
}

pub fn starred_by(user: TestClient, id: Str) -> List<Int> {
  user.send(Server.plans.mine(id)).starred.keys().sorted()
}

// Returns Fran, Ann and the id of their sample plot. Ann's plan is just short of releasing tree 27.
pub fn anns_class() -> (TestClient, TestClient, Text) {
  fran = forester()
  id = opened_sample(fran)
  ann = trainee("ann", fran, id)
  star(ann, id, [27, 5, 17, 12])
  cut(ann, id, [4, 8, 11, 13, 18, 24, 28, 31, 49, 62])
  (fran, ann, id)
}

// Returns what the user is told when their call is refused.
pub fn refusal<T: Owned>(user: TestClient, call: ExportCall<T>) -> Text {
  _ = user.send(call) catch e { return e.message }
  "It wasn't refused."
}

// two_worlds can't make up arguments for these by itself.
pub fn try_other_calls(outsider: TestClient, id: Str, code: Str) {
  _ = outsider.send(Server.stages.join(code))
  for ticked in [Set.of([2, 7]), outsider.send(Server.plans.mine(id)).cut] {
    _ = refusal(outsider, Server.plans.finish(id, ticked))
    _ = refusal(outsider, Server.plans.finish(id, ticked, starred: Set.of([1])))
  }

  _ = refusal(outsider, Server.exercises.delete(Seen.of(outsider.send(Server.exercises.one(id)))))
  _ = outsider.send(
    Server.account.set_name(Edit.of(outsider.send(Server.account.my_name()), "Sam"))
  )
}
