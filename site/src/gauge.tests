fn Gauge.drip_for_two_minutes(edit self, into_jar: Int, beside: Int) {
  for _ in 0..1200 {
    @fade(0.1)
    @record(36_000, into_jar)
    @record(48_000, beside)
  }
}

test "a steady drip settles on its true rate, and is forgotten once it stops" {
  var gauge = Gauge()
  gauge.drip_for_two_minutes(3, 1)
  expect gauge.rates.map(rate => rate.round()) == [0, 30, 0, 0, 0]
  expect gauge.percent_on_target() == 75
  gauge.drip_for_two_minutes(0, 0)
  expect gauge.percent_on_target() is none
}
