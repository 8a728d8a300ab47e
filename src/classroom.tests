// What the scenes share: Fran the forester, her exercises at Oak Bank and in the sample plot, and
// her trainees. browsing.tests has what they do in a tab.
import calls { Edit, ExportCall, Seen }
import server/scenarios { TestClient }
import ../share/oak_bank
import ../share/tree { TreeNumber }
import ./account { joined }
import ./exercises
import ./people { invited }
import ./trees
import ./targets
import ./stages
import ./plans
import ./roster

pub fn forester(name: Str = "fran") -> TestClient { invited(name, :forester).0 }

// Returns the id of a new draft that has Oak Bank's trees.
pub fn drafted(owner: TestClient) -> Text {
  id = owner.send(Server.exercises.add(oak_bank.details()))
  owner.send(Server.trees.add_all(id, oak_bank.stand()))
  for target in oak_bank.targets() { owner.send(Server.targets.set(id, target)) }
  id
}

pub fn opened(owner: TestClient) -> Text {
  id = drafted(owner)
  owner.send(Server.stages.open(id))
  id
}

pub fn opened_sample(owner: TestClient) -> Text {
  id = owner.send(Server.exercises.add_sample())
  owner.send(Server.stages.open(id))
  id
}

pub fn code_of(owner: TestClient, id: Str) -> Text {
  owner.send(Server.exercises.one(id)).code else panic("it's still a draft")
}

// Returns someone who has made an account and joined the exercise.
pub fn trainee(name: Str, owner: TestClient, id: Str) -> TestClient {
  newcomer = joined(name)
  _ = newcomer.send(Server.stages.join(code_of(owner, id)))
  newcomer
}

pub fn trainee_id(name: Str, owner: TestClient, id: Str) -> Text {
  owner.send(Server.roster.list(id)).first_where(it => it.name == name)?.id
    else panic("they haven't joined")
}

pub fn cut(user: TestClient, id: Str, numbers: [Int]) {
  for number in numbers {
    user.send(Server.plans.set_cut(id, TreeNumber(number), true))
  }
}

pub fn cut_by(user: TestClient, id: Str) -> List<Int> {
  user.send(Server.plans.mine(id)).cut.keys().sorted()
}

pub fn star(user: TestClient, id: Str, numbers: [Int]) {
  for number in numbers { user.send(Server.plans.star(id, TreeNumber(number))) }
}

pub fn starred_by(user: TestClient, id: Str) -> List<Int> {
  user.send(Server.plans.mine(id)).starred.keys().sorted()
}

// Returns Fran, her trainee Ann, and the id of their exercise at Oak Bank. Nothing is marked yet.
pub fn class_of_one() -> (TestClient, TestClient, Text) {
  fran = forester()
  id = opened(fran)
  ann = trainee("ann", fran, id)
  (fran, ann, id)
}

// The same, in the sample plot.
pub fn class_in_sample() -> (TestClient, TestClient, Text) {
  fran = forester()
  id = opened_sample(fran)
  ann = trainee("ann", fran, id)
  (fran, ann, id)
}

// This plan meets all of the sample's targets.
pub const passing_cut: List<Int> = [4, 8, 11, 13, 18, 24, 28, 29, 31, 49, 62]
pub const passing_stars: List<Int> = [5, 12, 17, 27]

pub fn mark_passing_plan(user: TestClient, id: Str) {
  cut(user, id, passing_cut)
  star(user, id, passing_stars)
}

// Ann has the passing plan but for tree 29, so she's just short of releasing tree 27. Her stars are
// out of order, to show that a list sorts them.
pub fn anns_class() -> (TestClient, TestClient, Text) {
  (fran, ann, id) = class_in_sample()
  star(ann, id, [27, 5, 17, 12])
  cut(ann, id, passing_cut.filter(number => number != 29))
  (fran, ann, id)
}

pub const too_late = "This exercise has closed, so your plan can't be changed."

// Returns what the user is told when their call is refused.
pub fn refusal<T: Owned>(user: TestClient, call: ExportCall<T>) -> Text {
  _ = user.send(call) catch e { return e.message }
  "It wasn't refused."
}

// two_worlds can't make up arguments for these by itself.
pub fn try_other_calls(outsider: TestClient, id: Str, code: Str) {
  _ = outsider.send(Server.stages.join(code))
  for ticked in [Set.of([2, 7]), outsider.send(Server.plans.mine(id)).cut] {
    _ = refusal(outsider, Server.plans.finish(id, ticked))
    _ = refusal(outsider, Server.plans.finish(id, ticked, starred: Set.of([1])))
  }

  _ = refusal(outsider, Server.exercises.delete(Seen.of(outsider.send(Server.exercises.one(id)))))
  _ = outsider.send(
    Server.account.set_name(Edit.of(outsider.send(Server.account.my_name()), "Sam"))
  )
}
