const careful = Rule { watch: :cheapest, markup: -100, floor: 45_00, ceiling: 180_00 }

test "a seller follows the rival as far as the floor and the ceiling" {
  expect careful.answer(100_00) == Answer { price: 90_00, reason: :followed }
  expect careful.answer(200_00) == Answer { price: 180_00, reason: :followed }
  expect careful.answer(200_01) == Answer { price: 180_00, reason: :held_at_ceiling }
  expect careful.answer(49_99) == Answer { price: 45_00, reason: :held_at_floor }
}

test "a seller gives up below the floor, and not on it" {
  proud = Rule { ..careful, at_floor: :give_up }
  expect proud.answer(50_00) == Answer { price: 45_00, reason: :followed }
  expect proud.answer(49_99) == Answer { price: 180_00, reason: :gave_up }
}

const ninety = Rule { watch: :cheapest, markup: 0, rounding: :to_90 }

test "rounding to 90 comes after the percentage has been rounded to the kuruş" {
  // A tenth of a percent above ₺100.30 is ₺100.4003, and below ₺100.50 is ₺100.3995.
  expect Rule { ..ninety, markup: 1 }.answer(100_30) == Answer { price: 100_90, reason: :rounded }
  expect Rule { ..ninety, markup: -1 }.answer(100_50).price == 100_90
  expect Rule { ..ninety, markup: -1 }.answer(100_49).price == 99_90
  expect Rule { ..ninety, markup: -100 }.answer(101_00)
    == Answer { price: 90_90, reason: :followed }
}

test "rounding to 90 never takes a price past a limit" {
  limited = Rule { ..ninety, floor: 50_00, ceiling: 60_50 }
  expect limited.answer(50_20) == Answer { price: 50_00, reason: :held_at_floor }
  expect limited.answer(60_40) == Answer { price: 60_50, reason: :held_at_ceiling }
  expect Rule { ..limited, at_floor: :give_up }.answer(50_20)
    == Answer { price: 60_50, reason: :gave_up }
  expect Rule { ..ninety, ceiling: 50 }.answer(20) == Answer { price: 50, reason: :held_at_ceiling }
}

test "a limit plays no part if rounding to 90 brings the price back inside it" {
  limited = Rule { ..ninety, floor: 49_60, ceiling: 60_00, at_floor: each(:hold, :give_up) }
  expect limited.answer(49_50) == Answer { price: 49_90, reason: :rounded }
  expect limited.answer(60_39) == Answer { price: 59_90, reason: :rounded }
}

test "rounding to 90 keeps within the site's limits, and nobody gives up over a few kuruş" {
  proud = Rule { ..ninety, at_floor: :give_up }
  expect proud.answer(each(1, 39)) == Answer { price: 90, reason: :rounded }
  expect proud.answer(site_limit) == Answer { price: 9_999_999_90, reason: :rounded }
  expect Rule { ..proud, markup: 1 }.answer(site_limit)
    == Answer { price: site_limit, reason: :held_at_ceiling }
}
