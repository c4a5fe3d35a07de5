// Real processes are noisy, late, and not quite as they were described.
import midrange { Actuator, Span, Steps, Tuning }
import ./equipment { large, small }
import ./rig { Rig }

fn imperfect_rig(slow: Actuator) -> Rig {
  var rig = Rig.new([small, slow], Tuning { response: 2s, lag: each(0s, 4s) })
  rig.lag = rig.lag * each(2, 6) / 4
  rig.delay = 10
  rig.noise = 0.2
  rig.misjudge(0, each(0.7, 1.3))
  rig.misjudge(1, each(0.7, 1.3))
  rig.load = each(80.0, -130.0)
  rig
}

test "the measurement is held and the slow one stops, despite noise, delay and wrong effects" {
  stepped = Actuator { ..large, steps: Steps { size: 1.0, rest_time: 20s } }
  var rig = imperfect_rig(each(large, stepped))
  _ = rig.run(10m)
  seen = rig.run(2m)
  expect seen.low > -0.3 and seen.high < 0.3
  expect rig.count_moves(1, 2m) == 0
}

test "noise doesn't rattle a step that's wider than the comfort band" {
  coarse = Actuator { ..large, steps: Steps { size: 5.0, rest_time: 5s } }
  var rig = Rig.new([Actuator { ..small, comfort: Span(48.0, 52.0) }, coarse])
  rig.noise = 3.0
  rig.load = each(25.0, 31.0, 35.0)
  expect rig.count_moves(1, 20m) <= 1
}
