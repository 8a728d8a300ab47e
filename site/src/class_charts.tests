import ../../share/oak_bank

fn level(cut: Size, kept: Size) -> Agreement {
  agreement(Split { tree: oak_bank.stand()[0], cut, kept, starred: 0 })
}

test "a tree is divided once exactly a third of the plans are on the smaller side" {
  expect level(10, 20) is :contested and level(20, 10) is :contested
  expect level(10, 21) is :most_kept and level(21, 10) is :most_cut
}
