test "flowers come up gradually where water lands, and wither without more" {
  var meadow = Meadow()
  meadow.water(48, 6000)
  meadow.grow(0.1)
  expect meadow.growth_at(48) < 0.05
  for _ in 0..200 { meadow.grow(0.1) }
  expect meadow.growth_at(48) > 0.45 and meadow.growth_at(90) < 0.01
  for _ in 0..9000 { meadow.grow(0.1) }
  expect meadow.growth_at(48) < 0.02
}
