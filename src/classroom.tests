// What the scenes share: Fran the forester, and her exercise at Oak Bank.
import server/scenarios { TestClient }
import ../share/plot { Details }
import ./people { invited }

pub fn forester(name: Str = "fran") -> TestClient { invited(name, :forester).0 }

pub fn oak_bank() -> Details {
  Details { title: "Oak Bank", brief: "Favor the oak.", area: 0.05, units: :metric, currency: :usd }
}
