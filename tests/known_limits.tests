// Limits that README.md admits to. If one of these fails because the chain now does better, change
// README.md too.
import midrange { Actuator, Span, Steps }
import ./equipment { battery, engine, generator, patient, smooth }
import ./rig { Rig, plant }

// Runs until the clock shows 1,000 s. From `held_from` on, the measurement has to be within 1 of
// its setpoint. Returns the lowest and highest readings along the way.
fn expect_held(edit rig: Rig, held_from: Duration) -> Span {
  var seen = Span(rig.reading, rig.reading)
  while rig.clock < 1000s {
    rig.step()
    seen = Span(min(seen.low, rig.reading), max(seen.high, rig.reading))
    if rig.clock >= held_from { expect rig.reading.is_near(rig.chain.setpoint, 1.0) }
  }

  seen
}

// Returns the battery and this generator, just after a load of 700 that lasted a second.
fn after_brief_load(slow: Actuator) -> Rig {
  var rig = plant([battery, slow], 700.0)
  expect rig.count_moves(1, 900ms) == 0
  rig.step()
  Rig { ..rig, load: 0.0 }
}

test "a large load of one second gets many steps that can't be called back" {
  var rig = after_brief_load(generator), twin = copy rig
  expect rig.command(1) == 900.0
  expect rig.time_to_move(1, 10m) == 440s and rig.command(1) == 200.0
  expect expect_held(edit twin, 741s).high.is_near(600.0, 1e-6)
}

test "a long handover keeps a large load of one second from getting a step" {
  var rig = after_brief_load(patient(generator)), twin = copy rig
  expect rig.command(1) == 200.0 and rig.count_moves(1, 999s) == 0
  _ = expect_held(edit twin, 6s)
}

test "a restart while an actuator is between steps offsets a move that didn't happen" {
  // The generator has long been at 225, which just meets the load.
  var rig = plant([battery, generator], 25.0)
  rig.place(1, 225.0)
  rig.step()
  expect rig.reading == 0.0 and rig.command(0) == -20.0
  expect expect_held(edit rig, 4s).low.is_near(-20.0, 1e-9)
}

test "with no lag, the battery is soon back in its band" {
  var rig = plant([battery, smooth(generator)], 90.0)
  while rig.clock < 1000s {
    rig.step()
    if rig.clock >= 32s { expect rig.command(0).abs() <= 30.0 }
  }
}

test "a long lag stretches a handover" {
  var rig = plant([battery, smooth(generator)], 90.0, lag: 10m)
  _ = expect_held(edit rig, 0s)
  expect 46.0 <= rig.command(0) <= 48.0
}

test "a long handover in the middle leaves the battery at its limit" {
  var rig = plant([battery, patient(engine), smooth(generator)], 350.0), twin = copy rig
  while rig.clock < 715s {
    rig.step()
    if rig.clock >= 131s { expect rig.command(0) <= -99.0 }
  }

  _ = expect_held(edit twin, 33s)
}

test "the default handover in the middle leaves the battery its room" {
  var rig = plant([battery, engine, smooth(generator)], 350.0)
  while rig.clock < 1000s {
    rig.step()
    expect rig.command(0) >= -31.0
  }
}

test "a report that's rounded past the end of the range is refused" {
  steps = Steps { size: 0.1 }
  var rig = Rig.new([Actuator { range: Span(0.0, 0.3), speed: 1.0, resting_point: 0.0, steps }])
  before = rig.chain.output()
  expect rig.chain.set_manual(0, 3.0 * 0.1) fails :out_of_range
  expect rig.chain.output() == before

  rig.place(0, 0.3)
  expect rig.chain.output().commands[0].step == 3
}

// At 100 s this load begins, and the generator is raised by 50 by hand.
fn report_with_load(load: F64) -> Rig {
  var rig = Rig.new([battery, generator])
  rig.place(1, 200.0)
  _ = rig.run(100s)
  rig.place(1, 250.0)
  Rig { ..rig, load }
}

test "a report is offset even if the next reading shows no sign of it" {
  var rig = report_with_load(50.0)
  rig.step()
  expect rig.reading == 0.0 and rig.command(0) == -20.0
  _ = expect_held(edit rig, 104s)
}

test "a report isn't offset if the next reading shows a load that needs it" {
  var rig = report_with_load(60.0)
  while rig.clock < 1000s {
    rig.step()
    expect rig.command(0) >= 0.0
  }

  expect rig.command(0).is_near(10.0, 1e-6)
}
