// What a visitor sees: what the app is for, beside the sign-in form.
import ../../share/tree { Species, Tenths, Tree }
import ./sign_in { SignInForm }
import ./woodland { Woodland }

const mix: List<Species> = ["Beech", "Oak", "Spruce", "Beech", "Birch", "Oak", "Pine"]

const scenery: List<Tree> = List.filled_by(44, i => Tree {
  number: i + 1,
  species: mix[i % mix.size],
  diameter: Tenths.units(150 + i * 173 % 500),
  timber_value: 0,
  wildlife: 0,
  is_protected: false,
})

pub view Welcome() {
  <main class="welcome">
    <hgroup>
      <h1>"Mark the Practice Stand"</h1>
      <p>
        "Walk the plot, choose the trees that you would cut, and see the woodland that you'd leave behind."
      </p>
    </hgroup>
    <div class="picture">
      <Woodland stand={scenery} cut={Set.of([3, 5, 10, 15, 17, 22, 27, 34])}/>
    </div>
    <div class="form"><SignInForm/></div>
  </main>
}
