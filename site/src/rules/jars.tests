test "a jar keeps what fits, and no more" {
  var jar = Jar()
  expect jar.fill(5990) == 0
  expect jar.fill(25) == 15
  expect jar.water == 6000
}

test "a drop enters a jar only through its mouth, and falls as far as the water" {
  expect under(66_000) == 2 and under(66_001) is none
  var jar = Jar()
  expect not jar.stops(75_000, 76_000) and jar.stops(82_000, 84_000)
  expect not jar.stops(84_000, 86_000)
  _ = jar.fill(3000)
  expect not jar.stops(74_000, 75_000) and jar.stops(75_000, 76_000)
}
