// A battery and a generator supply a village. The measurement is the power drawn from the grid,
// which should stay at zero. The battery meets each change at once, and the generator relieves it.
import midrange { Actuator, Chain, Span, Steps, Tuning }

// Supplying a kilowatt takes one off what's drawn from the grid, so both effects are -1.
const battery = Actuator {
  range: Span(-100.0, 100.0),
  speed: 200.0,
  resting_point: 0.0,
  comfort: Span(-30.0, 30.0),
  effect: -1.0,
}

const generator = Actuator {
  range: Span(0.0, 400.0),
  speed: 2.0,
  resting_point: 100.0,
  effect: -1.0,
  steps: Steps { size: 50.0, rest_time: 90s },
  handover: 30s,
}

const interval = 250ms

// What the village uses, in kilowatts.
table village_load(second: Int) -> F64 {
  0..=19    => 100.0
  20..=79   => 125.0
  80..=199  => 190.0
  200..=319 => 310.0
  else      => 215.0
}

fn main() {
  var chain = Chain.new([battery, generator], setpoint: 0.0, tuning: Tuning { response: 500ms })
  var output = chain.output()

  // The real generator takes time to reach each command.
  var generated = generator.resting_point
  ramp = generator.speed * interval.float_seconds()

  Console.print(row([
    "second", "load", "grid", "battery", "generator", "ordered", "room down", "room up",
  ]))
  for tick in 1..=440s / interval {
    time = interval * tick
    load = village_load(time.seconds())
    generated = output.commands[1].position.clamp(generated - ramp, generated + ramp)
    discharged = output.commands[0].position
    from_grid = load - discharged - generated

    output = chain.update(from_grid, interval)

    if time % 20s == 5s {
      kilowatts = [
        load,
        from_grid,
        discharged,
        generated,
        output.commands[1].position,
        output.room.down,
        output.room.up,
      ]

      // Adding zero keeps a tiny negative number from printing as -0.0.
      Console.print(
        row(["{time.seconds()}"] + kilowatts.map(power => (power.round_to(1) + 0.0).to_fixed(1)))
      )
    }
  }
}

fn row(cells: [Text]) -> Text { cells.map(cell => cell.pad_start(10)).join("") }
