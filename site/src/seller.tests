const careful = Seller { watch: :cheapest, markup: -100, floor: 45_00, ceiling: 180_00 }

test "a seller follows the rival as far as the floor and the ceiling" {
  expect careful.answer(100_00) == Answer { price: 90_00, reason: :followed }
  expect careful.answer(200_00) == Answer { price: 180_00, reason: :followed }
  expect careful.answer(200_01) == Answer { price: 180_00, reason: :held_at_ceiling }
  expect careful.answer(49_99) == Answer { price: 45_00, reason: :held_at_floor }
}

test "a seller gives up below the floor, and not on it" {
  proud = Seller { ..careful, at_floor: :give_up }
  expect proud.answer(50_00) == Answer { price: 45_00, reason: :followed }
  expect proud.answer(49_99) == Answer { price: 180_00, reason: :gave_up }
}

test "even the opening price respects the limits" {
  expect Seller { ..careful, opening: 1_00 }.opening_price() == 45_00
  expect Seller { ..careful, opening: 900_00 }.opening_price() == 180_00
}
