import ../../share/oak_bank { measured }

test "a conifer is known by a whole word of its name" {
  expect is_conifer("Douglas-fir") and is_conifer("Scots Pine")
  expect not is_conifer("Fire cherry") and not is_conifer("Alpine ash")
}

test "a tree to the northeast is behind and to the right, and a thicker one is taller" {
  near = Tree { ..measured(1, "Oak", 80, 0, 0), east: 0, north: 0 }
  far = Tree { ..measured(2, "Oak", 20, 0, 0), east: 30, north: 30 }
  [behind, in_front] = arrange([near, far]) else panic("there are two trees")
  expect behind.number == 2 and behind.x > in_front.x and behind.scale < in_front.scale
}

test "every tree is inside the picture" (stand: List<Tree>) {
  figures = arrange(stand)
  expect figures.size == stand.size
  expect figures.all(it => 0.0 < it.x < width and 100.0 * it.scale < it.y < height)
}
