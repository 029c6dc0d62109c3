test "a jar keeps what fits, and no more" {
  var jar = Jar()
  expect jar.fill(5990) == 0
  expect jar.fill(25) == 15
  expect jar.water == 6000
}

test "a drop enters a jar only through its mouth" {
  expect entered(Point { x: 66_000, y: 67_500 }, Point { x: 66_000, y: 69_000 }) == 2
  expect entered(Point { x: 66_001, y: 67_500 }, Point { x: 66_001, y: 69_000 }) is none
  expect entered(Point { x: 60_000, y: 69_000 }, Point { x: 60_000, y: 70_000 }) is none
}
