// Decides how the effort is shared along the chain. It only proposes targets: the drives enforce
// the limits. It works in effort and not in positions, so that units and directions drop out.
import ./cadence { Timing }
import ./debt { Debt }
import ./drive { Drive, total_effort }
import ./feedback { Demand }
import ./overload { Overload }
import ./quickest { dependable_efforts }
import ./round { Request, Round }
import ./span { Span }
import ./stopgap { Stopgap }
import ./strain { Course, Tally }
import ./survey { Survey }

pub type Planner {
  response: Duration,
  debts: List<Debt>,
  courses: List<Course>,
  stopgaps: List<Stopgap>,
  // Each is for a drive together with all the quicker ones.
  overloads: List<Overload>,
  // Each is the overload that a drive would find if it joined the chain at that index.
  vacancies: List<Overload>,
  // The effort that the last reading called for, once settled.
  last_load: F64? = none,
  // The change in that which has been reported since.
  reported: F64 = 0.0,
}
  claim @debts.size == @courses.size == @stopgaps.size == @overloads.size
  claim @vacancies.size == @overloads.size + 1

pub fn Planner.new(drive_count: Size, response: Duration) -> Planner {
  Planner {
    response,
    debts: List.filled(drive_count, Debt.new()),
    courses: List.filled(drive_count, Course.new()),
    stopgaps: List.filled(drive_count, Stopgap.new()),
    overloads: List.filled(drive_count, Overload.new()),
    vacancies: List.filled(drive_count + 1, Overload.new()),
  }
}

pub spec fn Planner.drive_count(self) -> Int { @debts.size }

// Notes a change of load that's known from a report, and not just from the readings.
pub fn Planner.report(edit self, change: F64) { @reported += change }

// Forgets a drive that has left the chain. That has shifted the load on the others by this much.
pub fn Planner.remove(edit self, index: Int, shift: F64) {
  require 0 <= index < @debts.size

  claim @drive_count() == (old self).drive_count() - 1

  @debts.remove(index)
  @courses.remove(index)
  @stopgaps.remove(index)
  @overloads.remove(index)
  @vacancies.remove(index + 1)

  // The next one is now called on by those before the gap, however long they've been overloaded.
  if index > 0 { @overloads[index - 1] = @vacancies[index] }
  @regroup(shift)
}

// Makes a fresh start for a drive that has joined the chain, which has shifted the load as above.
pub fn Planner.insert(edit self, index: Int, shift: F64) {
  require 0 <= index <= @debts.size

  claim @drive_count() == (old self).drive_count() + 1

  @debts.insert(index, Debt.new())
  @courses.insert(index, Course.new())
  @stopgaps.insert(index, Stopgap.new())

  // It finds the overload that has run on without it, and the next one keeps its own.
  vacancy = @vacancies[index]
  @vacancies.insert(index, vacancy)
  @overloads.insert(max(index - 1, 0), vacancy)
  @regroup(shift)
}

// Carries on with a different set of drives. Undoing what the last set did isn't hunting.
fn Planner.regroup(edit self, shift: F64) {
  if @last_load is some(load) {
    @last_load = load + shift
    for edit debt in @debts { debt.forget_excess() }
  }

  for edit stopgap in @stopgaps { stopgap.shift(shift) }
  @courses.fill(Course.new())

  // The quickest takes nothing over, so these would be out of date if it ever did again.
  if not @debts.is_empty() {
    @debts[0] = Debt.new()
    @stopgaps[0] = Stopgap.new()
  }
}

// Returns a target position for each drive. The quickest's is just its command, since that one
// takes whatever is left once the others have moved.
pub fn Planner.targets(edit self, drives: [Drive], demand: Demand, timing: Timing) -> List<F64> {
  require drives.size == @debts.size == @courses.size

  claim result.size == drives.size == @drive_count()

  last_load = replace(edit @last_load, demand.settled.value)
  reported = replace(edit @reported, 0.0)
  round = Round {
    timing,
    response: @response,
    load: demand.settled.value,
    last_load,
    surprise: demand.settled.value - reported - (last_load else 0.0),
    glitch_time: demand.glitch_time,
  }

  @follow_overloads(drives, demand, timing.horizon)
  if drives.is_empty() { return [] }

  var requests = List.filled(drives.size, Request {})
  var tally = Tally.new(drives, demand.settled)
  for i in 1..drives.size {
    @courses[i].report(reported)
    requests[i].must_stay = drives[i - 1].is_comfortable()
    strain = tally.strain_for(drives, i, @overloads[i - 1].remaining) else continue
    if @courses[i].accepts(strain, drives[i], demand.settled.doubt) { requests[i].strain = strain }
  }

  var targets = drives.map(drive => drive.command)
  var slower_effort = total_effort(drives[1..])

  // The slower ones may move as far as the quickest can make up for in this same update. If it's
  // already short of the demand, they may help it, but not add to the shortfall.
  dependable = dependable_efforts(drives[0], timing)
  allowed =
    Span(demand.now - dependable.high, demand.now - dependable.low).stretched_to(slower_effort)

  // The stepped ones go first, since a step can't be slowed down once it's ordered. The slowest
  // leads, so that each knows of all the steps that are on their way to it.
  var survey = Survey.new(round)
  for i in reverse 1..drives.size {
    drive = drives[i]
    is_revised = survey.has_arrivals() or not @stopgaps[i].is_idle()
    steps = drive.actuator.steps else {
      if is_revised {
        relief = Span.from_zero(requests[i].strain?.relief else 0.0)
        due = relief.nearest(round.share_due(drive, requests[i]))
        requests[i].revised = @revise(drives, i, due, edit survey)
      }

      survey.pass_smooth(drive, requests[i].revised)
      continue
    }

    var change = @debts[i].steps_due(drive, steps, requests[i], round)
    if is_revised { change = @revise(drives, i, change, edit survey) }
    if allowed.nearest(slower_effort + change) != slower_effort {
      targets[i] += change / drive.actuator.effect
    }

    moved = drive.toward(targets[i], timing)
    @debts[i].pay(moved.commanded_effort() - drive.commanded_effort())
    slower_effort += moved.expected_effort() - drive.expected_effort()
    survey.pass_stepped(moved)
  }

  // If that's more than the quickest can make up for, these are hurried to make up the rest.
  for i in 1..drives.size {
    drive = drives[i]
    strain = requests[i].strain
    if drive.actuator.steps is not none or (strain is none and requests[i].revised is none) {
      continue
    }

    due = requests[i].revised else round.share_due(drive, requests[i])
    useful = Span.from_zero(strain?.relief else 0.0).stretched_to(requests[i].revised else 0.0)
    change = allowed.nearest(slower_effort + due) - slower_effort
    targets[i] += useful.nearest(change) / drive.actuator.effect
    slower_effort += drive.toward(targets[i], timing).expected_effort() - drive.expected_effort()
  }

  targets
}

// Returns the change for a drive to make in place of the one that's due, for the sake of slower
// ones' steps.
fn Planner.revise(edit self, drives: [Drive], index: Int, due: F64, edit survey: Survey) -> F64 {
  require 1 <= index < drives.size == @stopgaps.size

  outlook = survey.outlook_of(drives, index, @overloads[index - 1].missing)

  // Turning back to undo a cover isn't hunting.
  if @stopgaps[index].close_cover(due, outlook) { @courses[index] = Course.new() }

  change = @stopgaps[index].revise(due, outlook)
  if drives[index - 1].is_comfortable() { 0.0 } else { change }
}

fn Planner.follow_overloads(edit self, drives: [Drive], demand: Demand, horizon: Duration) {
  require drives.size == @overloads.size

  var capacity = Span(0.0, 0.0)
  var delivered = total_effort(drives), ordered = drives.sum(drive => drive.commanded_effort())
  @vacancies[0].follow(capacity.shifted(delivered), 0.0, demand, horizon, @response)
  if drives.is_empty() { return }

  var due_later = drives[1..].sum(drive => drive.effort_due_later())
  for i, drive in drives {
    capacity = capacity.plus(drive.actuator.effort_range())
    delivered -= drive.expected_effort()
    ordered -= drive.commanded_effort()
    @vacancies[i + 1].follow(capacity.shifted(delivered), due_later, demand, horizon, @response)

    // The slowest has nobody to call on.
    next = drives.get(i + 1) else break
    due_later -= next.effort_due_later()

    // The next one's own step ends an overload once it's ordered, but only causes one as it's
    // taken. The steps of those beyond it only count as far as they've arrived.
    slower = Span(delivered, delivered).stretched_to(ordered - due_later)
    @overloads[i].follow(capacity.plus(slower), due_later, demand, horizon, @response)
  }
}
