import ../../share/oak_bank { marking }
import ../../share/tally_sheet

test "the trees in a downloaded sheet can be imported again" {
  var stand = oak_bank.stand()
  (stand[0].east, stand[0].north) = (-2.5, 14)
  sheet = write(division.most_divided_first(stand, [marking([3]), marking([])]), marking([]))
  expect tally_sheet.read_trees(sheet, oak_bank.details()) == stand
}
