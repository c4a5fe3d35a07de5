// Decides how the effort is shared along the chain. It only proposes targets: the drives enforce
// the limits. It works in effort and not in positions, so that units and directions drop out.
import ./cadence { Timing }
import ./debt { Debt }
import ./drive { Drive }
import ./feedback { Demand }
import ./handover { Handover }
import ./load { Load }
import ./overload { Overload }
import ./plan { Plan }
import ./round { Request, Round }
import ./span { Span }
import ./stopgap { Stopgap }
import ./strain { Course, Tally }
import ./survey { Survey }

pub type Planner {
  response: Duration,
  // There's one for each drive. The quickest takes nothing over, so only its vacancy is used.
  handovers: List<Handover>,
  // The overload that a drive would find if it joined the chain as the quickest.
  first_vacancy: Overload,
  // The effort that the last reading called for, once settled.
  last_load: F64? = none,
  // Whether a drive has joined or left since then.
  has_switched: Bool = false,
}

// The efforts of all the drives, added up.
data Totals {
  expected: F64 = 0.0,
  ordered: F64 = 0.0,
  // This leaves out the quickest's.
  due_later: F64 = 0.0,
}

pub fn Planner.new(drive_count: Size, response: Duration) -> Planner {
  Planner {
    response,
    handovers: List.filled(drive_count, Handover.new(Overload.new())),
    first_vacancy: Overload.new(),
  }
}

pub spec fn Planner.drive_count(self) -> Int { @handovers.size }

// Forgets a drive that has left the chain. That has shifted the load on the others by this much.
pub fn Planner.remove(edit self, index: Int, shift: F64) {
  require 0 <= index < @handovers.size

  claim @drive_count() == (old self).drive_count() - 1

  @handovers.remove(index)

  // The next one is now called on by those before the gap, however long they've been overloaded.
  if index < @handovers.size { @handovers[index].overload = @vacancy_at(index) }
  @allow_for_switch(shift)
}

// Makes a fresh start for a drive that has joined the chain, which has shifted the load as above.
pub fn Planner.insert(edit self, index: Int, shift: F64) {
  require 0 <= index <= @handovers.size

  claim @drive_count() == (old self).drive_count() + 1

  // The next one keeps its overload, unless it had none since it was the quickest.
  if index == 0 and not @handovers.is_empty() { @handovers[0].overload = @first_vacancy }
  @handovers.insert(index, Handover.new(@vacancy_at(index)))
  @allow_for_switch(shift)
}

// The overload that a drive would find if it joined the chain at this index.
fn Planner.vacancy_at(self, index: Int) -> Overload {
  require 0 <= index <= @handovers.size

  if index == 0 { @first_vacancy } else { @handovers[index - 1].vacancy }
}

// Carries on with a different set of drives.
fn Planner.allow_for_switch(edit self, shift: F64) {
  if @last_load is some(load) {
    @last_load = load + shift
    @has_switched = true
  }

  for edit handover in @handovers { handover.stopgap.allow_for_switch(shift) }

  // The quickest takes nothing over, so these would be out of date if it ever did again.
  if not @handovers.is_empty() {
    @handovers[0].debt = Debt.new()
    @handovers[0].stopgap = Stopgap.new()
  }
}

// Returns a target position for each drive. The quickest's is just its command, since that one
// takes whatever is left once the others have moved.
pub fn Planner.targets(edit self, drives: [Drive], demand: Demand, timing: Timing) -> List<F64> {
  require drives.size == @handovers.size

  claim result.size == drives.size == @drive_count()

  load = demand.load
  last_load = replace(edit @last_load, load.settled.value)
  round = Round {
    timing,
    response: @response,
    load: load.settled.value,
    last_load,
    surprise: load.settled.value + load.known.reported - (last_load else 0.0),
    glitch_time: load.glitch_time,
    has_switched: replace(edit @has_switched, false),
  }

  totals = totals_of(drives)
  @follow_overloads(drives, totals, load, timing.horizon)
  if drives.is_empty() { return [] }

  var requests = @judge_strains(drives, totals, load, round)
  var plan = Plan.new(drives, demand.now, timing)

  // The stepped ones go first, since a step can't be slowed down once it's ordered.
  @order_steps(edit plan, drives, edit requests, round)
  plan.pace_smooth(drives, requests, round)
  plan.targets
}

// Returns what's asked of each drive, which for the quickest is nothing.
fn Planner.judge_strains(
  edit self,
  drives: [Drive],
  totals: Totals,
  load: Load,
  round: Round,
) -> List<Request> {
  require drives.size == @handovers.size

  claim result.size == drives.size == @handovers.size

  var requests = List.filled(drives.size, Request {})
  var tally = Tally.new(load.settled, totals.ordered)
  for i in 1..drives.size {
    edit handover = @handovers[i]

    // Undoing what another set of drives did isn't hunting.
    if round.has_switched { handover.course = Course.new() }
    handover.course.allow_for_report(load.known.reported)

    requests[i].must_stay = drives[i - 1].is_comfortable()
    strain = tally.strain_for(drives, i, handover.overload.remaining) else continue
    if handover.course.accepts(strain, drives[i], load.settled.doubt) {
      requests[i].strain = strain
    }
  }

  requests
}

// Orders the steps that are due, and revises the requests of smooth drives that have to allow for
// them. The slowest leads, so that each knows of all the steps that are on their way to it.
fn Planner.order_steps(
  edit self,
  edit plan: Plan,
  drives: [Drive],
  edit requests: [Request],
  round: Round,
) {
  require drives.size == @handovers.size == plan.targets.size == requests.size

  claim drives.size == @handovers.size == plan.targets.size

  var survey = Survey.new(round)
  for i in reverse 1..drives.size {
    drive = drives[i]
    edit request = requests[i]
    edit handover = @handovers[i]
    outlook = handover.outlook(edit survey, drives, i)
    if drive.actuator.steps is some(steps) {
      due = handover.debt.steps_due(drive, steps, request, round)
      change = if outlook is some(ahead) { handover.revise(due, request, ahead) } else { due }
      moved = plan.order(i, drive, change, round.timing)
      handover.debt.pay(moved.commanded_effort() - drive.commanded_effort())
      survey.pass_stepped(moved)
    } else {
      if outlook is some(ahead) {
        due = request.relief().nearest(round.share_due(drive, request))
        request.revised = handover.revise(due, request, ahead)
      }

      survey.pass_smooth(drive, request.revised)
    }
  }
}

fn Planner.follow_overloads(
  edit self,
  drives: [Drive],
  totals: Totals,
  load: Load,
  horizon: Duration,
) {
  require drives.size == @handovers.size

  var capacity = Span(0.0, 0.0)
  var delivered = totals.expected, ordered = totals.ordered, due_later = totals.due_later
  @first_vacancy.follow(capacity.shifted(delivered), 0.0, load, horizon, @response)
  for i, drive in drives {
    capacity = capacity.plus(drive.actuator.effort_range())
    delivered -= drive.expected_effort()
    ordered -= drive.commanded_effort()
    @handovers[i].vacancy.follow(capacity.shifted(delivered), due_later, load, horizon, @response)

    // The slowest has nobody to call on.
    next = drives.get(i + 1) else break
    due_later -= next.effort_due_later()

    // The next one's own step ends an overload once it's ordered, but only causes one as it's
    // taken. The steps of those beyond it only count as far as they've arrived.
    slower = Span(delivered, delivered).stretched_to(ordered - due_later)
    @handovers[i + 1].overload.follow(capacity.plus(slower), due_later, load, horizon, @response)
  }
}

// This takes just one pass, since in a long chain most of the time goes on fetching the drives.
fn totals_of(drives: [Drive]) -> Totals {
  var totals = Totals {}
  for i, drive in drives {
    totals.expected += drive.expected_effort()
    totals.ordered += drive.commanded_effort()
    if i > 0 { totals.due_later += drive.effort_due_later() }
  }

  totals
}
