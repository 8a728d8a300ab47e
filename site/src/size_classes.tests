import ../../share/oak_bank { measured }
import ../../share/tree { Diameter }

fn ashes(diameters: [Diameter]) -> List<Tree> {
  diameters.map(diameter => measured(1, "Ash", diameter, 0, 0))
}

test "a tree on a boundary is in the class above, and an empty class keeps its place" {
  thinning = Thinning {
    cut: ashes([12]),
    kept: ashes([11.9, 13.9, 17]),
    starred: Set(),
    units: :us,
  }

  expect size_classes(thinning, :us) == [
    SizeClass { from: 10, to: 12, before: 1, after: 1 },
    SizeClass { from: 12, to: 14, before: 2, after: 1 },
    SizeClass { from: 14, to: 16, before: 0, after: 0 },
    SizeClass { from: 16, to: 18, before: 1, after: 1 },
  ]
}

test "every tree is charted once" (cut: List<Diameter>, kept: List<Diameter>, units: Units) {
  classes =
    size_classes(Thinning { cut: ashes(cut), kept: ashes(kept), starred: Set(), units }, units)
  expect classes.sum(it => it.before) == cut.size + kept.size
  expect classes.sum(it => it.after) == kept.size
  expect classes.size <= 10
}
