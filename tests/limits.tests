// Watches a chain from outside while it's fed wild input, and checks each command against the
// user's own description. It shares no logic with the package.
import midrange { Actuator, Chain, Command, Meter, Room, Span, Steps, Tuning }
import random { Rng }
import ./chains { between, random_chain, random_report }

// What the watcher knows of one actuator.
data Watch {
  position: F64,
  since_move: Duration = 0s,
  travel_seconds: F64 = 0.0,
  is_manual: Bool = false,
  // Whether it's been moved by hand since the last reading.
  was_moved: Bool = false,
}

fn Watch.see(edit self, actuator: Actuator, command: Command, elapsed: Duration) {
  range = actuator.range
  expect range.low <= command.position <= range.high
  expect command.room.down >= 0.0 and command.room.up >= 0.0
  expect command.is_manual() == @is_manual
  if @is_manual { expect command.position == @position }

  rounding = 1e-12 * max(range.low.abs(), range.high.abs())
  distance = (command.position - @position).abs()
  @position = command.position
  if not @was_moved { @since_move += elapsed }
  if elapsed > 0s { @was_moved = false }
  steps = actuator.steps else {
    expect distance <= actuator.speed * elapsed.float_seconds() + rounding
    return
  }

  if @is_manual and is_between_steps(actuator, @position) {
    expect command.step is none
    return
  }

  step = command.step else panic("a stepped actuator has a step")
  expect ((command.position - range.low) / steps.size).is_near(F64(step), 1e-5)
  if distance == 0.0 { return }

  waited = @since_move.float_seconds()
  expect @since_move >= steps.rest_time
  expect waited >= @travel_seconds + steps.rest_time.float_seconds() - 1e-6
  expect distance <= actuator.speed * waited + rounding
  @since_move = 0s
  @travel_seconds = (distance - rounding) / actuator.speed
}

fn is_between_steps(actuator: Actuator, position: F64) -> Bool {
  steps = actuator.steps else return false
  count = (position - actuator.range.low) / steps.size
  (count - count.round()).abs() > 1e-6
}

// Gives a random actuator back, or reports it at a random position or at its command.
fn switch_one(edit chain: Chain, actuators: [Actuator], edit watches: List<Watch>, edit rng: Rng) {
  index = rng.below(actuators.size)
  actuator = actuators[index]
  edit watch = watches[index]
  if rng.chance(0.6) {
    if is_between_steps(actuator, watch.position) {
      expect chain.set_automatic(index) fails :between_steps
    } else {
      chain.set_automatic(index)
      watch.is_manual = false
    }

    return
  }

  watch.is_manual = true
  position = if rng.chance(0.5) { watch.position } else { random_report(actuator, edit rng) }
  chain.set_manual(index, position)
  shown = chain.output().commands[index].position
  if actuator.steps is some(steps) and not is_between_steps(actuator, position) {
    // The step's own position is rounded, which shows if the steps are very fine.
    rounding = 4.0 * F64.epsilon() * max(actuator.range.low.abs(), actuator.range.high.abs())
    expect shown.is_near(position, 1e-6 * steps.size + rounding)
  } else {
    expect shown == position
  }

  // A step that was on its way counts as having arrived.
  if shown != watch.position or watch.since_move.float_seconds() < watch.travel_seconds {
    watch = Watch { position: shown, is_manual: true, was_moved: true }
  }
}

// The chain's room, down and up together, is just the ranges of those in automatic.
fn expect_room_of_automatic(room: Room, actuators: [Actuator], watches: [Watch]) {
  var span = 0.0
  for i, actuator in actuators {
    if watches[i].is_manual { continue }
    span += (actuator.range.high - actuator.range.low) * actuator.effect.abs()
  }

  expect room.down >= 0.0 and room.up >= 0.0 and (room.down + room.up).is_near(span, 1e-9 * span)
}

fn is_in_band(actuator: Actuator, position: F64) -> Bool {
  band = actuator.comfort else return position == actuator.resting_point
  band.low <= position <= band.high
}

fn wild_number(edit rng: Rng) -> F64 {
  between(edit rng, -1.0, 1.0) * pick(edit rng, [1e-300, 1.0, 100.0, 1e4, 1e30])
}

fn watch_wild_run(actuators: [Actuator], tuning: Tuning, chance_of_switch: F64, edit rng: Rng) {
  meter = Meter {
    error: if rng.chance(0.5) { pick(edit rng, [0.0, 1.0, 1e30]) } else { none },
    longest_gap: if rng.chance(0.5) { pick(edit rng, [1us, 1s, 100_000_000h]) } else { none },
  }

  var chain = Chain.with_meter(actuators, 0.0, tuning, meter), reading = 0.0
  var watches = chain.output().commands.map(command => Watch { position: command.position })

  // Readings that change every time are taken for noise.
  chance_of_change = pick(edit rng, [0.1, 1.0])
  for _ in 0..400 {
    if rng.chance(chance_of_change) { reading = wild_number(edit rng) }
    if rng.chance(0.01) { chain.aim_at(wild_number(edit rng)) }
    while rng.chance(chance_of_switch) { switch_one(edit chain, actuators, edit watches, edit rng) }

    elapsed = pick(edit rng, [0s, 1us, 100ms, 100ms, 1s, 1s, 7s, 1h])
    before = watches.map(watch => watch.position)
    output = chain.update(reading, elapsed)
    expect_room_of_automatic(output.room, actuators, watches)

    var is_quicker_in_band = false
    for i, command in output.commands {
      watches[i].see(actuators[i], command, elapsed)
      if is_quicker_in_band { expect command.position == before[i] }
      if not watches[i].is_manual { is_quicker_in_band = is_in_band(actuators[i], before[i]) }
    }
  }
}

fn pick<T: Copy>(edit rng: Rng, choices: [T]) -> T { choices[rng.below(choices.size)] }

test "no readings make a chain break a limit" (seed: u32) {
  var rng = random.new(seed)
  tuning = Tuning { response: pick(edit rng, [1us, 1s, 1h]), lag: pick(edit rng, [0s, 5s, 1h]) }
  watch_wild_run(random_chain(edit rng), tuning, chance_of_switch: 0.0, edit rng)
}

test "taking actuators out and giving them back never makes a chain break a limit" (seed: u32) {
  var rng = random.new(seed)
  tuning = Tuning { response: pick(edit rng, [1us, 1s, 1h]), lag: pick(edit rng, [0s, 5s, 1h]) }
  watch_wild_run(random_chain(edit rng), tuning, each(0.05, 0.5), edit rng)
}

fn extreme_actuator(edit rng: Rng) -> Actuator {
  size = pick(edit rng, [1e-21, 1.0, 1e30])
  Actuator {
    range: Span(-size, size),
    speed: pick(edit rng, [1e-30, 1.0, 1e30]),
    resting_point: 0.0,
    effect: pick(edit rng, [1e-30, -1e-30, 1.0, 1e30, -1e30]),
    steps: if rng.chance(0.5) { Steps { size: size / pick(edit rng, [1.0, 5e8]) } } else { none },
    handover: pick(edit rng, [0s, 1s, 100_000_000h]),
    start: pick(edit rng, [-size, 0.0, size]),
  }
}

test "the largest and smallest numbers that are accepted don't overflow" (seed: u32) {
  var rng = random.new(seed)
  times = [1us, 1s, 100_000_000h]
  tuning = Tuning { response: pick(edit rng, times), lag: pick(edit rng, times) }
  watch_wild_run(
    List.filled_by(4, _ => extreme_actuator(edit rng)),
    tuning,
    each(0.0, 0.1),
    edit rng,
  )
}
