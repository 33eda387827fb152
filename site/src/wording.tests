test "a product says when it's been rounded" {
  expect product_text([-1, -1, -1]) == "≈ 0.997003"
  expect product_text([-1, 1]) == "= 0.999999"
}
