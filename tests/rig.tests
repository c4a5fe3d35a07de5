// A simulated process for the tests to steer. It uses only what the package's users can.
import midrange { Actuator, Chain, Output, Span, Tuning }

pub const tick = 100ms

pub const small = Actuator {
  range: Span(0.0, 100.0),
  speed: 200.0,
  resting_point: 50.0,
  comfort: Span(40.0, 60.0),
}

pub const large = Actuator {
  range: Span(0.0, 100.0),
  speed: 1.0,
  resting_point: 50.0,
  effect: 10.0,
}

// The measurement follows the actuators' effort, minus the load.
pub data Rig {
  chain: Chain,
  actuators: List<Actuator>,
  lag: Duration,
  // What the load is when the measurement is 0 and the actuators haven't moved.
  idle_effort: F64,
  load: F64 = 0.0,
  reading: F64 = 0.0,
}

// It starts settled, at a setpoint of 0.
pub fn Rig.new(actuators: [Actuator], tuning: Tuning = Tuning { response: 1s }) -> Rig {
  chain = Chain.new(actuators, 0.0, tuning)
  idle_effort = actuators.sum(actuator => actuator.effect * actuator.first_position())
  Rig { chain, actuators, lag: tuning.lag, idle_effort }
}

pub fn Rig.command(self, index: Int) -> F64 { @chain.output().commands[index].position }

// Lets the process run under the commands in force, and then gives the chain a reading.
pub fn Rig.step(edit self, elapsed: Duration = tick) {
  var effort = -@idle_effort
  for i, actuator in @actuators { effort += actuator.effect * @command(i) }
  kept = if @lag == 0s { 0.0 } else { (-elapsed.float_seconds() / @lag.float_seconds()).exp() }
  @reading = kept * @reading + (1.0 - kept) * (effort - @load)
  _ = @chain.update(@reading, elapsed)
}

// Returns the lowest and highest readings along the way.
pub fn Rig.run(edit self, time: Duration, interval: Duration = tick) -> Span {
  var seen = Span(F64.infinity(), -F64.infinity())
  for _ in 0..time / interval {
    @step(interval)
    seen = Span(min(seen.low, @reading), max(seen.high, @reading))
  }

  seen
}
