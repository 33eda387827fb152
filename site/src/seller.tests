test "even the opening price respects the limits" {
  careful = Rule { watch: :cheapest, markup: -100, floor: 45_00, ceiling: 180_00 }
  expect Seller(careful, opening: 1_00).opening_price() == 45_00
  expect Seller(careful, opening: 900_00).opening_price() == 180_00
}
