// A few readings are absurd, as when a meter sends its largest number in place of a value.
import midrange { Actuator }
import ./rig { Rig, battery, generator }

const largest_code = 32767.0

test "a moment of wild readings doesn't send the generator to the end of its range" {
  var rig = Rig.new([battery, generator])
  _ = rig.run(2m)
  rig.load = 31.0
  _ = rig.run(10s)
  for _ in 0..each(1, 5) { rig.misread(-largest_code) }
  expect rig.command(1) == 100.0
}

test "a few wild readings don't hold the measurement off once they've stopped" {
  var rig = Rig.new([battery, Actuator { ..generator, steps: none }])
  for _ in 0..3 {
    _ = rig.run(1s)
    rig.misread(largest_code)
  }

  _ = rig.run(5s)
  seen = rig.run(5m)
  expect seen.low > -5.0 and seen.high < 5.0
}
