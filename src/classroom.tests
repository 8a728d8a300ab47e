// What the scenes share: Fran the forester, and her exercise at Oak Bank.
import server/scenarios { TestClient }
import ../share/oak_bank
import ./exercises
import ./people { invited }
import ./trees
import ./targets

pub fn forester(name: Str = "fran") -> TestClient { invited(name, :forester).0 }

// Returns the id of a new draft that has Oak Bank's trees.
pub fn drafted(owner: TestClient) -> Text {
  id = owner.send(Server.exercises.add(oak_bank.details()))
  owner.send(Server.trees.add_all(id, oak_bank.stand()))
  for target in oak_bank.targets() { owner.send(Server.targets.set(id, target)) }
  id
}
