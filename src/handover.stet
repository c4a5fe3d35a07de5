// What the planner remembers of one drive, which takes effort over from the quicker ones.
import ./debt { Debt }
import ./drive { Drive }
import ./outlook { Outlook }
import ./overload { Overload }
import ./round { Request }
import ./stopgap { Stopgap }
import ./strain { Course }
import ./survey { Survey }

pub data Handover {
  debt: Debt,
  course: Course,
  stopgap: Stopgap,
  // This is of all the quicker drives together.
  overload: Overload,
  // This is the overload that another drive would find, if it joined the chain just after this one.
  vacancy: Overload,
}

// It starts afresh, except that it finds the overload that has run on without it.
pub fn Handover.new(overload: Overload) -> Handover {
  Handover {
    debt: Debt.new(),
    course: Course.new(),
    stopgap: Stopgap.new(),
    overload,
    vacancy: overload,
  }
}

// Returns the drive's outlook, if it has slower drives' steps to allow for or to recover from.
pub fn Handover.outlook(self, edit survey: Survey, drives: [Drive], index: Int) -> Outlook? {
  require 1 <= index < drives.size

  if not survey.has_arrivals() and @stopgap.is_idle() { return none }
  survey.outlook_of(drives, index, @overload.missing)
}

// Returns the change to make in place of the one that's due, for the sake of slower drives' steps.
pub fn Handover.revise(edit self, due: F64, request: Request, outlook: Outlook) -> F64 {
  // Turning back to undo a cover isn't hunting.
  if @stopgap.close_cover(due, outlook) { @course = Course.new() }

  change = @stopgap.revise(due, outlook)
  if request.must_stay { 0.0 } else { change }
}
