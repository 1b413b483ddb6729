test "the axis holds every point, with a few round ticks that include zero" (riders: List<i16>) {
  scale = Scale.around(riders.map(load => Point { x: 0, riders: load }))
  expect riders.all(load => 0.0 <= scale.percent(load) <= 100.0)
  expect scale.ticks().has(0) and 2 <= scale.ticks().size <= 9
  expect scale.ticks().all(tick => scale.low <= tick <= scale.high)
}

expect Scale.around([Point { x: 0, riders: -9 }, Point { x: 1, riders: 41 }]).ticks()
  == [-10, 0, 10, 20, 30, 40]
