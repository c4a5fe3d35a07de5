// Decides how the effort is shared along the chain. It only proposes targets: the drives enforce
// the limits. It works in effort and not in positions, so that units and directions drop out.
import ./cadence { Timing }
import ./drive { Drive, total_effort }
import ./feedback { Demand, share_done }
import ./overload { Overload }
import ./quickest { dependable_efforts }
import ./span { Span }
import ./steps { Steps }
import ./stopgap { Stopgap }
import ./strain { Course, Strain, strains_of }
import ./survey { Survey }

pub type Planner {
  response: Duration,
  debts: List<Debt>,
  courses: List<Course>,
  stopgaps: List<Stopgap>,
  // Each is for a drive together with all the quicker ones.
  overloads: List<Overload>,
  // Each is the overload that a drive would find if it joined the chain at that index.
  vacancies: List<Overload>,
  // The effort that the last reading called for, once settled.
  last_load: F64? = none,
  // The change in that which has been reported since.
  reported: F64 = 0.0,
}
  claim @debts.size == @courses.size == @stopgaps.size == @overloads.size
  claim @vacancies.size == @overloads.size + 1

// The effort that a stepped drive would have taken over by now if it moved smoothly, how long it's
// been since a step would have helped, and the quicker one's excess at the last reading, with
// whether that had changed by over a step. That excess isn't known just after the drives change.
type Debt {
  owed: F64 = 0.0,
  unneeded_for: Duration = 0s,
  excess: F64? = 0.0,
  has_jumped: Bool = false,
}

pub fn Planner.new(drive_count: Size, response: Duration) -> Planner {
  Planner {
    response,
    debts: List.filled(drive_count, Debt {}),
    courses: List.filled(drive_count, Course.new()),
    stopgaps: List.filled(drive_count, Stopgap.new()),
    overloads: List.filled(drive_count, Overload.new()),
    vacancies: List.filled(drive_count + 1, Overload.new()),
  }
}

pub spec fn Planner.drive_count(self) -> Int { @debts.size }

// Notes a change of load that's known from a report, and not just from the readings.
pub fn Planner.report(edit self, change: F64) { @reported += change }

// Forgets a drive that has left the chain. That has shifted the load on the others by this much.
pub fn Planner.remove(edit self, index: Int, shift: F64) {
  require 0 <= index < @debts.size

  claim @drive_count() == (old self).drive_count() - 1

  @debts.remove(index)
  @courses.remove(index)
  @stopgaps.remove(index)
  @overloads.remove(index)
  @vacancies.remove(index + 1)

  // The next one is now called on by those before the gap, however long they've been overloaded.
  if index > 0 { @overloads[index - 1] = @vacancies[index] }
  @regroup(shift)
}

// Makes a fresh start for a drive that has joined the chain, which has shifted the load as above.
pub fn Planner.insert(edit self, index: Int, shift: F64) {
  require 0 <= index <= @debts.size

  claim @drive_count() == (old self).drive_count() + 1

  @debts.insert(index, Debt {})
  @courses.insert(index, Course.new())
  @stopgaps.insert(index, Stopgap.new())

  // It finds the overload that has run on without it, and the next one keeps its own.
  vacancy = @vacancies[index]
  @vacancies.insert(index, vacancy)
  @overloads.insert(max(index - 1, 0), vacancy)
  @regroup(shift)
}

// Carries on with a different set of drives. Undoing what the last set did isn't hunting.
fn Planner.regroup(edit self, shift: F64) {
  if @last_load is some(load) {
    @last_load = load + shift
    for edit debt in @debts { debt.excess = none }
  }

  for edit stopgap in @stopgaps { stopgap.shift(shift) }
  @courses.fill(Course.new())

  // The quickest takes nothing over, so these would be out of date if it ever did again.
  if not @debts.is_empty() {
    @debts[0] = Debt {}
    @stopgaps[0] = Stopgap.new()
  }
}

// Returns a target position for each drive. The quickest's is just its command, since that one
// takes whatever is left once the others have moved.
pub fn Planner.targets(edit self, drives: [Drive], demand: Demand, timing: Timing) -> List<F64> {
  require drives.size == @debts.size == @courses.size

  claim result.size == drives.size == @drive_count()

  last_load = replace(edit @last_load, demand.settled.value)
  reported = replace(edit @reported, 0.0)
  surprise = demand.settled.value - reported - (last_load else 0.0)
  @follow_overloads(drives, demand, timing.horizon)
  if drives.is_empty() { return [] }

  var strains = strains_of(drives, demand.settled, @overloads)
  for i in 1..drives.size {
    @courses[i].report(reported)
    strain = strains[i - 1] else continue
    if not @courses[i].accepts(strain, drives[i], demand.settled.doubt) { strains[i - 1] = none }
  }

  var targets = drives.map(drive => drive.command)
  var slower_effort = total_effort(drives[1..])

  // The slower ones may move as far as the quickest can make up for in this same update. If it's
  // already short of the demand, they may help it, but not add to the shortfall.
  dependable = dependable_efforts(drives[0], timing)
  allowed =
    Span(demand.now - dependable.high, demand.now - dependable.low).stretched_to(slower_effort)

  // The stepped ones go first, since a step can't be slowed down once it's ordered. The slowest
  // leads, so that each knows of all the steps that are on their way to it.
  var survey = Survey.new(demand.settled.value, last_load, timing, @response)
  var revised: List<F64?> = List.filled(drives.size, none)
  for i in reverse 1..drives.size {
    drive = drives[i]
    is_revised = survey.has_arrivals() or not @stopgaps[i].is_idle()
    steps = drive.actuator.steps else {
      if is_revised {
        relief = Span.from_zero(strains[i - 1]?.relief else 0.0)
        due = relief.nearest(@share_due(drive, strains[i - 1], timing))
        revised[i] = @revise(drives, i, due, edit survey)
      }

      survey.pass_smooth(drive, revised[i])
      continue
    }

    grace = if drives[i - 1].is_comfortable() { 0s } else { demand.glitch_time }
    var change = @steps_due(i, drive, steps, strains[i - 1], surprise, grace, timing)
    if is_revised { change = @revise(drives, i, change, edit survey) }
    if allowed.nearest(slower_effort + change) != slower_effort {
      targets[i] += change / drive.actuator.effect
    }

    moved = drive.toward(targets[i], timing)
    @debts[i].owed -= moved.commanded_effort() - drive.commanded_effort()
    slower_effort += moved.expected_effort() - drive.expected_effort()
    survey.pass_stepped(moved)
  }

  // If that's more than the quickest can make up for, these are hurried to make up the rest.
  for i in 1..drives.size {
    drive = drives[i]
    strain = strains[i - 1]
    if drive.actuator.steps is not none or (strain is none and revised[i] is none) { continue }
    due = revised[i] else @share_due(drive, strain, timing)
    useful = Span.from_zero(strain?.relief else 0.0).stretched_to(revised[i] else 0.0)
    change = allowed.nearest(slower_effort + due) - slower_effort
    targets[i] += useful.nearest(change) / drive.actuator.effect
    slower_effort += drive.toward(targets[i], timing).expected_effort() - drive.expected_effort()
  }

  targets
}

// Returns the change for a drive to make in place of the one that's due, for the sake of slower
// ones' steps.
fn Planner.revise(edit self, drives: [Drive], index: Int, due: F64, edit survey: Survey) -> F64 {
  require 1 <= index < drives.size == @stopgaps.size

  outlook = survey.outlook_of(drives, index, @overloads[index - 1].missing)

  // Turning back to undo a cover isn't hunting.
  if @stopgaps[index].close_cover(due, outlook) { @courses[index] = Course.new() }

  change = @stopgaps[index].revise(due, outlook)
  if drives[index - 1].is_comfortable() { 0.0 } else { change }
}

fn Planner.follow_overloads(edit self, drives: [Drive], demand: Demand, horizon: Duration) {
  require drives.size == @overloads.size

  var capacity = Span(0.0, 0.0)
  var delivered = total_effort(drives), ordered = drives.sum(drive => drive.commanded_effort())
  @vacancies[0].follow(capacity.shifted(delivered), 0.0, demand, horizon, @response)
  if drives.is_empty() { return }

  var due_later = drives[1..].sum(drive => drive.effort_due_later())
  for i, drive in drives {
    capacity = capacity.plus(drive.actuator.effort_range())
    delivered -= drive.expected_effort()
    ordered -= drive.commanded_effort()
    @vacancies[i + 1].follow(capacity.shifted(delivered), due_later, demand, horizon, @response)

    // The slowest has nobody to call on.
    next = drives.get(i + 1) else break
    due_later -= next.effort_due_later()

    // The next one's own step ends an overload once it's ordered, but only causes one as it's
    // taken. The steps of those beyond it only count as far as they've arrived.
    slower = Span(delivered, delivered).stretched_to(ordered - due_later)
    @overloads[i].follow(capacity.plus(slower), due_later, demand, horizon, @response)
  }
}

// Returns whichever is further from zero.
fn larger(a: F64, b: F64) -> F64 {
  if b.abs() > a.abs() { b } else { a }
}

// Returns the effort that a smooth drive should take over now, if it can spare that much.
fn Planner.share_due(self, drive: Drive, strain: Strain?, timing: Timing) -> F64 {
  Strain { excess, missing, .. } = strain else return 0.0
  larger(share_done(timing.horizon, @handover_of(drive)) * excess, missing)
}

// Returns the effort that a stepped drive should take over now, which is a whole number of steps.
// It waits until it owes a step, so a brief strain passes without one and a heavy one gets it soon.
// A lasting overload doesn't wait for that. `surprise` is the unreported change of load since the
// last reading.
fn Planner.steps_due(
  edit self,
  index: Int,
  drive: Drive,
  steps: Steps,
  strain: Strain?,
  surprise: F64,
  grace: Duration,
  timing: Timing,
) -> F64 {
  require 0 <= index < @debts.size

  step = drive.actuator.step_effort()
  best = strain?.best_relief(step) else 0.0
  excess = strain?.excess else 0.0
  missing = strain?.missing else 0.0
  handover = @handover_of(drive)

  edit debt = @debts[index]
  last_excess = replace(edit debt.excess, excess) else (excess - surprise)
  had_jumped = replace(edit debt.has_jumped, (excess - last_excess).abs() > step)

  // What's owed lapses when a step that way would no longer help. But a glitch in the readings
  // looks like that too, so it's kept for the time of grace.
  debt.unneeded_for = if best == 0.0 { debt.unneeded_for + timing.gap } else { 0s }
  if best == 0.0 and debt.unneeded_for <= grace { return 0.0 }

  useful = Span.from_zero(best)
  owed = useful.nearest(useful.nearest(debt.owed) + share_done(timing.horizon, handover) * excess)
  debt.owed = owed
  if owed.abs() < step and missing == 0.0 { return 0.0 }

  // A step can't be taken back, so an excess that has just leaped needs a second reading.
  if not Span.from_zero(2.0 * last_excess).has(excess) { return 0.0 }

  // An overload is met in one move, so then any sudden change of over a step needs one too.
  if missing != 0.0 and debt.has_jumped and not had_jumped { return 0.0 }

  // It also takes the steps that would fall due while it rests.
  ahead = share_done(steps.rest_time, handover) * excess
  usual = ((owed + ahead) / step).trunc()
  fewest = (missing.abs() / step).ceil().copysign(missing)
  useful.nearest(larger(usual, fewest) * step)
}

fn Planner.handover_of(self, drive: Drive) -> Duration {
  drive.actuator.handover else (@response * 10)
}
