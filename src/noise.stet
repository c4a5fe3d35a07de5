// Takes the meter's noise out of the effort that the load calls for, so that handovers are judged
// by the load and not by the latest reading.
//
// A plain average would trail behind every change of load, and so alter where chains settle. Here
// an average only counts as far as the noise could explain the difference, and a signal with no
// noise passes through untouched. Times are counted in units of `time_scale`.
import ./span { Span }

// The signal is averaged three times over, with these time constants. The slowest is the most
// exact, and the quicker ones are the first to show that the load has changed.
const averaging_times = [0.5, 2.0, 10.0]

// A signal is noisy once it has turned this many times with no lull. A brief load turns it twice.
const noisy_turns = 6
pub const lull = 12.0

// A swing this short is a glitch. Those may be far apart, so they're remembered through a lull.
pub const longest_glitch = 2
const glitch_memory = 100.0

// How quickly the widest swing is forgotten while narrower ones keep coming, as a time constant.
// It's long, since random noise only shows its full width now and then.
const width_memory = 400.0

// A signal is taken to be within this many of its widest swings of the truth. With less, random
// noise would get through, and with more, a change of load would be seen later.
const safety_factor = 1.2

// A move back is no turn if it's less than this share of the widest swing, or of the signal itself.
// So a ripple doesn't cut a wide swing into narrow ones, and rounding isn't taken for noise.
const ripple_share = 0.2
pub const rounding_share = 1e-9

// This is the response time, unless readings are so rare that an average would take in too few.
pub fn time_scale(response: Duration, elapsed: Duration) -> Duration { max(response, elapsed * 4) }

pub data Estimate {
  value: F64,
  // How far the noise might still have put it out.
  doubt: F64,
}

// How far it's above a number by more than noise could explain, which is negative if it's below.
pub fn Estimate.excess_over(self, number: F64) -> F64 {
  Span(-@doubt, @doubt).excess_of(@value - number)
}

pub type NoiseFilter {
  stages: [Stage; 3],
  // How far a change of load has put the estimate ahead of the slowest average.
  lead: F64 = 0.0,
  since_glitch: F64 = glitch_memory,
}

// The swings of a signal, and its average, which is the next stage's signal.
type Stage { swings: Swings, average: F64 }

pub fn NoiseFilter.new(signal: F64) -> NoiseFilter {
  NoiseFilter { stages: [Stage { swings: Swings { tip: signal }, average: signal }; 3] }
}

pub fn NoiseFilter.has_glitches(self) -> Bool { @since_glitch < glitch_memory }

// How far the signal may be from the truth, which is 0 unless it's noisy.
pub fn NoiseFilter.noise(self) -> F64 {
  if @is_noisy() { @stages[0].swings.margin() } else { 0.0 }
}

// How much of the noise gets through the averages. An estimate's doubt also allows for outliers.
pub fn NoiseFilter.residue(self) -> F64 {
  if not @is_noisy() { return 0.0 }
  var residue = @noise()
  for stage in @stages { residue = min(residue, stage.swings.margin()) }
  residue
}

fn NoiseFilter.is_noisy(self) -> Bool { @stages[0].swings.turns >= noisy_turns }

// Takes the signal's next value, and returns what that would be without the noise.
pub fn NoiseFilter.estimate(edit self, raw: F64, time: F64) -> Estimate {
  @advance(raw, time)
  if not @is_noisy() { return Estimate { value: raw, doubt: 0.0 } }

  // Each stage narrows down where the truth can be. If they disagree, the quicker one is right.
  noise = @noise()
  var signal = raw, margin = noise, bounds = Span(raw - noise, raw + noise)
  for stage in @stages {
    margin = min(margin, stage.swings.margin())
    bounds = Span(bounds.nearest(signal - margin), bounds.nearest(signal + margin))
    signal = stage.average
  }

  // The lead only fades as the slowest average catches up, so the estimate doesn't slip back.
  value = bounds.nearest(signal + @lead * (1.0 - time / averaging_times[2]))
  @lead = value - signal

  // What looks like a change of load may be an outlier, until the slowest average bears it out.
  Estimate { value, doubt: min(margin + @lead.abs(), noise) }
}

// Allows for a known change in the signal, so that it's neither averaged nor taken for a swing.
pub fn NoiseFilter.shift(edit self, change: F64) {
  for edit stage in @stages {
    stage.swings.tip += change
    stage.average += change
  }
}

// Takes the signal's next value.
pub fn NoiseFilter.advance(edit self, raw: F64, time: F64) {
  before = @stages[0].swings

  // Widths aren't forgotten in the wait between two rare glitches.
  kept = if before.since_turn <= F64(longest_glitch) { 1.0 - time / width_memory } else { 1.0 }
  var signal = raw
  for i, edit stage in @stages {
    stage.swings.widest *= kept
    stage.swings.follow(signal, time)
    stage.average += time / averaging_times[i] * (signal - stage.average)
    signal = stage.average
  }

  after = @stages[0].swings
  has_turned = after.since_turn == 0.0
  is_glitch = has_turned and before.turns > 0 and before.since_turn < F64(longest_glitch)
  @since_glitch = if is_glitch { 0.0 } else { @since_glitch + time }
  if after.since_turn > lull and not @has_glitches() { self = NoiseFilter.new(raw) }
}

// Measures how a signal goes to and fro. A swing is its travel from one turn to the next.
type Swings {
  // The furthest that the current swing has got, and its signed length so far.
  tip: F64,
  current: F64 = 0.0,
  // The widths of the two before it.
  previous: F64 = 0.0,
  earlier: F64 = 0.0,
  // The most that three swings in a row have all covered lately. A brief load only makes two.
  widest: F64 = 0.0,
  // These are only counted as far as `noisy_turns`.
  turns: Size = 0,
  since_turn: F64 = 0.0,
}

fn Swings.follow(edit self, signal: F64, time: F64) {
  @since_turn += time
  change = signal - @tip
  if change * @current <= 0.0 {
    if change.abs() <= max(ripple_share * @widest, rounding_share * signal.abs()) { return }
    width = @current.abs()
    widest = max(@widest, min(width, min(@previous, @earlier)))
    turns = min(@turns + 1, noisy_turns)
    self = Swings { tip: signal, previous: width, earlier: @previous, widest, turns }
  }

  @tip = signal
  @current += change
}

// How far the signal may be from the truth.
fn Swings.margin(self) -> F64 { safety_factor * @widest }
