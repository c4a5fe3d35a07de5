// With a lag, the readings go on showing an overload after it has ended.
import midrange { Actuator, Tuning }
import ./manual { generator }
import ./rig { Rig, battery }

fn plant(lag: Duration, load: F64) -> Rig {
  spared = Actuator { ..generator, handover: 10m }
  Rig { ..Rig.new([battery, spared], Tuning { response: 1s, lag }), load }
}

test "a brief overload gets no step, whatever the lag" {
  (load, time) = each((1000.0, 8s), (700.0, 9s))
  var rig = plant(each(0s, 2s, 5s, 20s), load * each(1.0, -1.0))
  expect rig.count_moves(1, time) == 0
  rig.load = 0.0
  expect rig.count_moves(1, 900s - time) == 0
}

test "a lasting overload is hurried once the readings have shown it for ten response times" {
  (lag, latest, settled) = each((2s, 13s, 125s), (5s, 13s, 125s), (20s, 20s, 285s))
  var rig = plant(lag, 300.0)
  expect rig.time_to_move(1, latest) is some(time) and time >= 10s and rig.command(1) > 200.0
  while rig.clock < 900s {
    rig.step()
    expect rig.reading <= 1.0
    if rig.clock >= settled { expect rig.reading >= -1.0 }
  }
}
