// A simulated process for the tests to steer. It uses only what the package's users can.
import midrange { Actuator, Chain, Meter, Room, Span, Tuning }
import random { Rng }
import ./meter { Shape, Spacing }

pub const tick = 100ms

pub const no_room = Room { down: 0.0, up: 0.0 }

// The measurement follows the actuators' effort, minus the load.
pub data Rig {
  chain: Chain,
  actuators: List<Actuator>,
  // Where the actuators really are. Each follows its command at its speed.
  positions: List<F64>,
  response: Duration,
  lag: Duration,
  // What the load is when the measurement is 0 and the actuators haven't moved.
  idle_effort: F64,
  load: F64 = 0.0,
  // This is the true value. What the chain sees is `delay` steps old, with noise added.
  reading: F64 = 0.0,
  delay: Size = 0,
  in_transit: Deque<F64> = Deque(),
  noise: F64 = 0.0,
  noise_shape: Shape = :uniform,
  glitch: F64 = 0.0,
  readings_taken: Size = 0,
  rng: Rng = random.new(1),
  interval: Duration = tick,
  spacing: Spacing = :even,
  // This is apart from the noise's generator, so that a twin with a clean meter is read at the same
  // times.
  timing: Rng = random.new(2),
  clock: Duration = 0s,
}

// It starts settled, at a setpoint of 0.
pub fn Rig.new(
  actuators: [Actuator],
  tuning: Tuning = Tuning { response: 1s },
  meter: Meter = Meter {},
) -> Rig {
  chain = Chain.with_meter(actuators, 0.0, tuning, meter)
  idle_effort = actuators.sum(actuator => actuator.effect * actuator.first_position())
  Rig {
    chain,
    actuators,
    positions: actuators.map(actuator => actuator.first_position()),
    response: tuning.response,
    lag: tuning.lag,
    idle_effort,
  }
}

// A rig with a response time of a second, whose load has just begun.
pub fn plant(actuators: [Actuator], load: F64, lag: Duration = 0s) -> Rig {
  Rig { ..Rig.new(actuators, Tuning { response: 1s, lag }), load }
}

pub fn Rig.command(self, index: Int) -> F64 { @chain.output().commands[index].position }

pub fn Rig.commands(self) -> List<F64> { @chain.output().commands.map(command => command.position) }

// Moves an actuator by hand, and reports that.
pub fn Rig.place(edit self, index: Int, position: F64) {
  @chain.set_manual(index, position)
  @positions[index] = position
}

// Lets the process run under the commands in force, and then gives the chain a reading.
pub fn Rig.step(edit self) {
  elapsed = @spacing.gap(@interval, edit @timing)
  @clock += elapsed

  var effort = -@idle_effort
  commands = @chain.output().commands
  for i, actuator in @actuators {
    reach = actuator.speed * elapsed.float_seconds()
    @positions[i] = commands[i].position.clamp(@positions[i] - reach, @positions[i] + reach)
    effort += actuator.effect * @positions[i]
  }

  kept = if @lag == 0s { 0.0 } else { (-elapsed.float_seconds() / @lag.float_seconds()).exp() }
  @reading = kept * @reading + (1.0 - kept) * (effort - @load)
  @in_transit.push_back(@reading + @noise * @noise_shape.sample(@readings_taken, edit @rng))
  @readings_taken += 1
  seen = @in_transit[0]
  if @in_transit.size > @delay { _ = @in_transit.pop_front() }
  _ = @chain.update(seen + @glitch, elapsed)
}

// Takes a step whose reading is out by this much.
pub fn Rig.misread(edit self, error: F64) {
  @glitch = error
  @step()
  @glitch = 0.0
}

// Lets the process run with no readings for this long, and then gives the chain one.
pub fn Rig.lose_meter(edit self, time: Duration) {
  (interval, spacing) = (@interval, @spacing)
  @interval = time
  @spacing = :even
  @step()
  @interval = interval
  @spacing = spacing
}

// Makes an actuator's real effect differ from what the chain was told.
pub fn Rig.misjudge(edit self, index: Int, factor: F64) {
  @idle_effort += (factor - 1.0) * @actuators[index].effect * @positions[index]
  @actuators[index].effect *= factor
}

// Returns the lowest and highest readings along the way.
pub fn Rig.run(edit self, time: Duration) -> Span {
  var seen = Span(F64.infinity(), -F64.infinity())
  end = @clock + time
  while @clock < end {
    @step()
    seen = Span(min(seen.low, @reading), max(seen.high, @reading))
  }

  seen
}

// Returns the average of this many readings, without their noise.
pub fn Rig.mean_reading(edit self, count: Int) -> F64 {
  var total = 0.0
  for _ in 0..count {
    @step()
    total += @reading
  }

  total / F64(count)
}

// Runs until one actuator's command changes, and returns how long that took.
pub fn Rig.time_to_move(edit self, index: Int, limit: Duration) -> Duration? {
  before = @command(index)
  start = @clock
  while @clock < start + limit {
    @step()
    if @command(index) != before { return @clock - start }
  }

  none
}

// Returns how many times one actuator's command changed.
pub fn Rig.count_moves(edit self, index: Int, time: Duration) -> Int {
  var moves = 0
  end = @clock + time
  while @clock < end {
    before = @command(index)
    @step()
    if @command(index) != before { moves += 1 }
  }

  moves
}
