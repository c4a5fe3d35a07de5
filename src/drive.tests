const valve = Actuator { range: Span(0.0, 100.0), speed: 10.0, resting_point: 50.0 }

expect Drive.new(valve).command == 50.0
expect Drive.new(Actuator { ..valve, start: 20.0 }).command == 20.0

test "a target within reach is met exactly" {
  expect Drive.new(valve).toward(53.3, 1s).command == 53.3
}

test "a distant target is approached at full speed" {
  expect Drive.new(valve).toward(90.0, 500ms).command == 55.0
  expect Drive.new(valve).toward(0.0, 2s).command == 30.0
  expect Drive.new(valve).toward(0.0, 0s).command == 50.0
}

test "a target outside the range stops at its end" {
  expect Drive.new(valve).toward(each(101.0, F64.infinity()), 1h).command == 100.0
  expect Drive.new(valve).toward(each(-1.0, -F64.infinity()), 1h).command == 0.0
}
