import ./samples { pair }

test "a product says when it's been rounded" {
  three = Market { sellers: List.filled(3, Seller { watch: :cheapest, markup: -1 }) }
  expect product_text(three, [0, 1, 2]) == "≈ 0.997003"
  expect product_text(pair(-1, 1), [0, 1]) == "= 0.999999"
}
