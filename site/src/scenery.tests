import ../../share/oak_bank { measured, placed }

test "a conifer is known by a whole word of its name" {
  expect is_conifer("Douglas-fir") and is_conifer("Scots Pine")
  expect not is_conifer("Fire cherry") and not is_conifer("Alpine ash")
}

test "a tree to the northeast is behind and to the right, and a thicker one is taller" {
  near = Tree { ..measured(1, "Oak", 80, 0, 0), east: 0, north: 0 }
  far = Tree { ..measured(2, "Oak", 20, 0, 0), east: 30, north: 30 }
  [behind, in_front] = arrange([near, far]) else panic("there are two trees")
  expect behind.number == 2 and behind.x > in_front.x and behind.scale < in_front.scale
}

test "every tree is inside the picture" (stand: List<Tree>) {
  figures = arrange(stand)
  expect figures.size == stand.size
  expect figures.all(it => 0.0 < it.x < width and 100.0 * it.scale < it.y < height)
}

// Whether any of the tree, as woodland.stet draws it, could be over any of the other's star.
fn covers_star_of(tree: Figure, other: Figure) -> Bool {
  (tree.x - other.x).abs() < 24.9 * tree.scale + 9.5 * other.scale
    and tree.y - 100.0 * tree.scale < other.y - 63.9 * other.scale
}

fn expect_stars_in_view(stand: [Tree], starred: Set<Int>) {
  figures = with_stars_in_view(arrange(stand), starred)
  expect figures.map(it => it.number).sorted() == stand.map(tree => Int(tree.number)).sorted()
  expect figures.all(it => 0.0 < it.x < width and 100.0 * it.scale < it.y < height)
  for i, figure in figures {
    if starred.has(figure.number) {
      expect not figures[i + 1..].any(later => covers_star_of(later, figure))
    }
  }
}

test "no tree is drawn over another's star" (choices: List<(Tree, Bool)>) {
  starred = Set.of(choices.filter(choice => choice.1).map(choice => Int(choice.0.number)))
  expect_stars_in_view(choices.map(choice => choice.0), starred)
}

test "stars stay in view when too many crop trees stand on one spot to fit side by side" {
  clump = List.filled_by(each(2, 30, 200), i => placed(i + 2, 40, 0, 0))
  stand = clump + [placed(1, 40, 50, 50)]
  expect_stars_in_view(stand, Set.of(clump.map(tree => Int(tree.number))))
}

test "a tree only moves if it's a crop tree whose star another would hide" {
  figures = arrange([placed(1, 40, 0, 0), placed(2, 40, 0, 1), placed(3, 40, 50, 50)])
  expect with_stars_in_view(figures, Set()) == figures
  expect with_stars_in_view(figures, Set.of([2, 3])).all(it => figures.has(it))
  moved = with_stars_in_view(figures, Set.of([1, 2])).filter(it => not figures.has(it))
  expect moved.map(it => it.number) == [2]
}
