// Goes along the chain at one reading, from the slowest actuator toward the quickest, and gathers
// what each one's outlook needs to know about the others.
import ./arrivals { Arrivals }
import ./cadence { Timing }
import ./drive { Drive }
import ./noise { time_scale }
import ./outlook { Outlook }
import ./round { Round }
import ./span { Span }
import ./support { Support, supports_of }

pub type Survey {
  timing: Timing,
  response: Duration,
  loads: Span,
  // The effort that the drives that it has passed have delivered, and their steps.
  arrived: F64 = 0.0,
  arrivals: Arrivals,
  // These are only worked out once they're needed, since there's usually no step on its way.
  supports: List<Support> = [],
}

pub fn Survey.new(round: Round) -> Survey {
  Round { load, last_load, timing, response, .. } = round
  loads = Span(load, load).stretched_to(last_load else load)
  Survey { timing, response, loads, arrivals: Arrivals.new() }
}

pub fn Survey.has_arrivals(self) -> Bool { not @arrivals.is_empty() }

// The outlook of the drive that it has come to. `missing` is the quicker ones' lasting overload.
pub fn Survey.outlook_of(edit self, drives: [Drive], index: Int, missing: F64) -> Outlook {
  require 1 <= index < drives.size

  if @supports.size != drives.size { @supports = supports_of(drives, @timing) }

  drive = drives[index]
  Outlook {
    drive,
    orderable: drive.orderable_efforts(@timing).shifted(-drive.commanded_effort()),
    support: @supports[index - 1],
    arrivals: @arrivals,
    loads: @loads,
    arrived: @arrived,
    missing,
    response: time_scale(@response, @timing.horizon).float_seconds(),
    elapsed: @timing.elapsed.float_seconds(),
  }
}

// The drive has been given its command for this reading.
pub fn Survey.pass_stepped(edit self, drive: Drive) {
  @arrivals.add(drive)
  @arrived += drive.arrived_effort()
}

// If the drive is about to start on a change, the quicker ones have to allow for that.
pub fn Survey.pass_smooth(edit self, drive: Drive, change: F64?) {
  var effort = drive.expected_effort()
  if change is some(amount) {
    effort = drive.efforts_after_travel(@timing.horizon).nearest(effort + amount)
  }

  @arrived += effort
}
