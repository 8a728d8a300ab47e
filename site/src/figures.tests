import messages
import ../../share/oak_bank

with Intl = messages.English {}

test "basal area in inches and acres agrees with the foresters' constant, 0.005454" {
  half_acre = Details { ..oak_bank.details(), units: :us, area: 0.5 }
  expect basal_area(oak_bank.stand(), half_acre) == "109.1 ft²/ac"
}
