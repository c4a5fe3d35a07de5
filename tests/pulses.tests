// A load that pulses looks like noise, unless the chain is told how good its meter is.
import midrange { Meter }
import ./rig { Rig, battery, generator, tick }

test "a welder's pulses leave no more of an offset than the meter's stated error" {
  error = each(0.0, 2.0)
  var rig = Rig.new([battery, generator], meter: Meter { error })
  for pulse in 1..=12 {
    expect rig.reading.abs() <= error + 1.0
    rig.load = 300.0
    _ = rig.run(2s)
    rig.load = 0.0
    _ = rig.run(if pulse < 12 { 8s } else { 6s - tick })
  }

  seen = rig.run(5m)
  expect seen.low >= -error - 1.0 and seen.high <= error + 1.0
}
