// The machines that the tests steer. A name means the same machine in every file, and a test that
// needs another one describes it as a change to one of these.
import midrange { Actuator, Span, Steps }

pub const small = Actuator {
  range: Span(0.0, 100.0),
  speed: 200.0,
  resting_point: 50.0,
  comfort: Span(40.0, 60.0),
}

pub const large = Actuator {
  range: Span(0.0, 100.0),
  speed: 1.0,
  resting_point: 50.0,
  effect: 10.0,
}

// These two are README.md's.
pub const small_valve = Actuator {
  range: Span(0.0, 100.0),
  speed: 50.0,
  resting_point: 50.0,
  comfort: Span(35.0, 65.0),
  effect: 0.1,
}

pub const large_valve = Actuator {
  range: Span(0.0, 100.0),
  speed: 1.0,
  resting_point: 20.0,
  steps: Steps { size: 2.0, rest_time: 10s },
}

pub const battery = Actuator {
  range: Span(-100.0, 100.0),
  speed: 200.0,
  resting_point: 0.0,
  comfort: Span(-30.0, 30.0),
}

pub const engine = Actuator {
  range: Span(0.0, 400.0),
  speed: 10.0,
  resting_point: 100.0,
  comfort: Span(50.0, 150.0),
}

pub const stepped_engine = Actuator {
  ..engine,
  steps: Steps { size: 50.0, rest_time: 20s, still_for: 1000s },
}

pub const generator = Actuator {
  range: Span(0.0, 1000.0),
  speed: 2.0,
  resting_point: 200.0,
  steps: Steps { size: 50.0, rest_time: 90s, still_for: 1000s },
}

// Each of its steps takes 200 s to arrive.
pub const slow_generator = Actuator {
  ..generator,
  speed: 0.5,
  steps: Steps { size: 100.0, rest_time: 120s, still_for: 1000s },
}

// Unlike the two above, it starts with a rest.
pub const small_generator = Actuator {
  range: Span(0.0, 400.0),
  speed: 2.0,
  resting_point: 100.0,
  steps: Steps { size: 50.0, rest_time: 90s },
  handover: 30s,
}

// It has ten steps of this size, and rests halfway up them.
pub fn bank(size: F64, rest_time: Duration = 1m) -> Actuator {
  Actuator {
    range: Span(0.0, 10.0 * size),
    speed: 5.0,
    resting_point: 5.0 * size,
    steps: Steps { size, rest_time, still_for: 1h },
    handover: 20s,
  }
}

// The chain that most tests of manual use.
pub const station: List<Actuator> = [battery, engine, generator]

pub fn smooth(actuator: Actuator) -> Actuator { Actuator { ..actuator, steps: none } }

// Its handover takes ten minutes.
pub fn patient(actuator: Actuator) -> Actuator { Actuator { ..actuator, handover: 10m } }

// Its handover is so long that only an overload moves it.
pub fn unhurried(actuator: Actuator) -> Actuator { Actuator { ..actuator, handover: 100_000_000h } }

// How far one step moves the measurement, which is 0 for a smooth actuator.
pub fn step_effort(actuator: Actuator) -> F64 {
  (actuator.steps?.size else 0.0) * actuator.effect.abs()
}
