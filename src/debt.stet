// Decides when a stepped drive takes effort over. It waits until it owes a step, so a brief strain
// passes without one and a heavy one gets it soon. A lasting overload doesn't wait for that.
import ./drive { Drive }
import ./round { Request, Round, larger }
import ./span { Span }
import ./steps { Steps }
import ./tuning { share_done }

pub type Debt {
  // The effort that the drive would have taken over by now if it moved smoothly.
  owed: F64 = 0.0,
  // How long it's been since a step would have helped.
  unneeded_for: Duration = 0s,
  // The quicker one's excess at the last reading, and whether that had changed by over a step.
  excess: F64 = 0.0,
  has_jumped: Bool = false,
}

pub fn Debt.new() -> Debt { Debt {} }

// Moves on by one reading, and returns the effort to take over now, which is in whole steps.
pub fn Debt.steps_due(
  edit self,
  drive: Drive,
  steps: Steps,
  request: Request,
  round: Round,
) -> F64 {
  step = drive.actuator.step_effort()
  best = request.strain?.best_relief(step) else 0.0
  excess = request.strain?.excess else 0.0
  missing = request.strain?.missing else 0.0

  // After a switch, the excess that it remembers is of another set of drives.
  last_excess = if round.has_switched { excess - round.surprise } else { @excess }
  @excess = excess
  had_jumped = replace(edit @has_jumped, (excess - last_excess).abs() > step)

  // What's owed lapses when a step that way would no longer help. But a glitch in the readings
  // looks like that too, so it's kept for a time of grace.
  grace = if request.must_stay { 0s } else { round.glitch_time }
  @unneeded_for = if best == 0.0 { @unneeded_for + round.timing.gap } else { 0s }
  if best == 0.0 and @unneeded_for <= grace { return 0.0 }

  handover = round.handover_time(drive)
  useful = Span.from_zero(best)
  @owed =
    useful.nearest(useful.nearest(@owed) + share_done(round.timing.horizon, handover) * excess)
  if @owed.abs() < step and missing == 0.0 { return 0.0 }

  // A step can't be taken back, so an excess that has just leaped needs a second reading.
  if not Span.from_zero(2.0 * last_excess).has(excess) { return 0.0 }

  // An overload is met in one move, so then any sudden change of over a step needs one too.
  if missing != 0.0 and @has_jumped and not had_jumped { return 0.0 }

  // It also takes the steps that would fall due while it rests.
  ahead = share_done(steps.rest_time, handover) * excess
  usual = ((@owed + ahead) / step).trunc()
  fewest = (missing.abs() / step).ceil().copysign(missing)
  useful.nearest(larger(usual, fewest) * step)
}

// Notes the effort of the steps that the drive has been sent.
pub fn Debt.pay(edit self, effort: F64) { @owed -= effort }
