const valve = Actuator { range: Span(0.0, 100.0), speed: 10.0, resting_point: 50.0 }

fn after(elapsed: Duration) -> Timing { Timing { elapsed, gap: elapsed, horizon: elapsed } }

expect Drive.new(valve).command == 50.0
expect Drive.new(Actuator { ..valve, start: 20.0 }).command == 20.0

test "a target that's near enough is met exactly" {
  expect Drive.new(valve).toward(53.3, after(1s)).command == 53.3
}

test "a distant target is approached at full speed" {
  expect Drive.new(valve).toward(90.0, after(500ms)).command == 55.0
  expect Drive.new(valve).toward(0.0, after(2s)).command == 30.0
  expect Drive.new(valve).toward(0.0, after(0s)).command == 50.0
}

test "a target outside the range stops at its end" {
  expect Drive.new(valve).toward(each(101.0, F64.infinity()), after(1h)).command == 100.0
  expect Drive.new(valve).toward(each(-1.0, -F64.infinity()), after(1h)).command == 0.0
}

// It takes 2s to travel one step.
const bank = Actuator {
  range: Span(0.0, 100.0),
  speed: 10.0,
  resting_point: 40.0,
  steps: Steps { size: 20.0, rest_time: 1m, still_for: 1h },
}

test "a stepped actuator goes to the nearest step in its range" {
  expect Drive.new(bank).toward(49.0, after(1s)).command == 40.0
  expect Drive.new(bank).toward(51.0, after(1s)).command == 60.0
  expect Drive.new(bank).toward(F64.infinity(), after(1s)).command == 100.0
  expect Drive.new(bank).toward(-500.0, after(1s)).command == 0.0
}

test "a stepped actuator's position follows its command at its speed" {
  moved = Drive.new(bank).toward(80.0, after(1s))
  expect moved.reached == 40.0 and moved.position == 50.0

  later = moved.held(Timing { elapsed: 2s, gap: 2s, horizon: 1s })
  expect later.reached == 60.0 and later.position == 70.0
  expect moved.held(after(1m)).position == 80.0
}

test "a stepped actuator's rest starts when it arrives" {
  moved = Drive.new(bank).toward(80.0, after(1s))
  expect moved.held(after(1m)).toward(0.0, after(4s - 1us)).command == 80.0
  expect moved.held(after(1m)).toward(0.0, after(4s)).command == 0.0
}

test "a stepped actuator starts with a rest, unless it's known to have had one" {
  drive = Drive.new(Actuator { ..bank, steps: Steps { size: 20.0, rest_time: 1m } })
  expect drive.toward(0.0, after(59s)).command == 40.0
    and drive.toward(0.0, after(1m)).command == 0.0
}

test "a jump is no longer than its speed allows for the time since the last" {
  drive = Drive.new(Actuator { ..bank, steps: Steps { size: 20.0 } })
  expect drive.toward(100.0, after(1.9s)).command == 40.0
    and drive.toward(100.0, after(5s)).command == 80.0
}

test "steps that floats can't hold still reach the end of the range, and count as comfortable" {
  tenths = Actuator {
    range: Span(0.0, 0.7),
    speed: 1.0,
    resting_point: 0.3,
    steps: Steps { size: 0.1 },
  }

  expect Drive.new(tenths).is_comfortable()
  expect Drive.new(tenths).toward(1.0, after(1s)).command == 0.7
}

test "a report may jump, and the drive carries on from there at its speed" {
  reported = Drive.new(valve).reported_at(5.0)
  expect reported.command == 5.0 and delivered_effort([reported], 0s) == 5.0
  expect reported.toward(90.0, after(1s)).command == 15.0
}

test "a report of another step starts a rest at the next reading" {
  reported = Drive.new(bank).reported_at(100.0)
  expect reported.toward(0.0, after(1h)).command == 100.0

  resting = reported.toward(0.0, after(1h))
  expect resting.toward(0.0, after(1m - 1us)).command == 100.0
  expect resting.toward(0.0, after(1m)).command == 0.0
}

test "a report of where it's standing neither starts a rest nor ends one" {
  expect Drive.new(bank).reported_at(40.0).toward(0.0, after(1s)).command == 0.0

  resting = Drive.new(bank).toward(80.0, after(1s)).held(after(1m)).reported_at(80.0)
  expect resting.toward(0.0, after(4s - 1us)).command == 80.0
  expect resting.toward(0.0, after(4s)).command == 0.0
}

test "a report ends a step that's on its way, and a whole rest follows" {
  position = each(40.0, 60.0, 80.0)
  resting = Drive.new(bank).toward(80.0, after(1s)).reported_at(position).held(after(1s))
  expect resting.expected_effort() == position and resting.effort_due_later() == 0.0
  expect resting.toward(0.0, after(1m - 1us)).command == position
  expect resting.toward(0.0, after(1m)).command == 0.0
}

test "a report between steps is taken exactly, and the drive stays there" {
  position = each(0.001, 39.999, 50.0, 99.999)
  reported = Drive.new(bank).toward(each(40.0, 80.0), after(1s)).reported_at(position)
  held = reported.held(after(1h))
  for drive in [reported, held, held.toward(0.0, after(1h))] {
    expect drive.is_between_steps() and drive.command == position
    expect drive.expected_effort() == position and delivered_effort([drive], 1s) == position
  }
}

test "a move of part of a step starts a rest, even if the nearest step is the same" {
  stopped = Drive.new(bank).reported_at(41.0).held(after(1s)).held(after(1h))
  resting = stopped.reported_at(40.0).held(after(1s))
  expect not resting.is_between_steps() and resting.step == 2
  expect resting.toward(0.0, after(1m - 1us)).command == 40.0
  expect resting.toward(0.0, after(1m)).command == 0.0
}
