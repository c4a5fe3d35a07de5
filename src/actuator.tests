const valve = Actuator { range: Span(0.0, 100.0), speed: 10.0, resting_point: 50.0 }

expect valve.flaw() is none
expect Actuator { ..valve, effect: -2.0, comfort: Span(0.0, 50.0), start: 100.0 }.flaw() is none

test "each flaw is named" {
  expect Actuator { ..valve, range: Span(100.0, 0.0) }.flaw() == :range
  expect Actuator { ..valve, range: Span(50.0, 50.0) }.flaw() == :range
  expect Actuator { ..valve, speed: each(0.0, -1.0) }.flaw() == :speed
  expect Actuator { ..valve, effect: 0.0 }.flaw() == :effect
  expect Actuator { ..valve, resting_point: 101.0 }.flaw() == :resting_point
  expect Actuator { ..valve, comfort: Span(60.0, 70.0) }.flaw() == :comfort
  expect Actuator { ..valve, comfort: Span(-1.0, 70.0) }.flaw() == :comfort
  expect Actuator { ..valve, handover: -1s }.flaw() == :handover
  expect Actuator { ..valve, start: -1.0 }.flaw() == :start
}

test "a number that can't be worked with is refused in every field" {
  bad = each(F64.nan(), F64.infinity(), -F64.infinity(), 1e31)
  expect Actuator { ..valve, range: Span(bad, 100.0) }.flaw() == :range
  expect Actuator { ..valve, range: Span(0.0, bad) }.flaw() == :range
  expect Actuator { ..valve, speed: bad }.flaw() == :speed
  expect Actuator { ..valve, effect: bad }.flaw() == :effect
  expect Actuator { ..valve, resting_point: bad }.flaw() == :resting_point
  expect Actuator { ..valve, comfort: Span(40.0, bad) }.flaw() == :comfort
  expect Actuator { ..valve, start: bad }.flaw() == :start
}

fn stepped(steps: Steps) -> Actuator { Actuator { ..valve, steps } }

test "steps have to fit the range, the resting point and the start" {
  expect stepped(Steps { size: each(0.1, 25.0, 50.0, 1e-6) }).flaw() is none
  expect stepped(Steps { size: each(0.0, -25.0, 30.0, 1e9, 1e-8, F64.nan()) }).flaw() == :step_size
  expect stepped(Steps { size: 20.0 }).flaw() == :off_step
  expect Actuator { ..stepped(Steps { size: 25.0 }), start: 10.0 }.flaw() == :off_step
  expect stepped(Steps { size: 25.0, rest_time: -1s }).flaw() == :rest_time
  expect stepped(Steps { size: 25.0, still_for: -1s }).flaw() == :rest_time
}
