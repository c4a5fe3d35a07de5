// The moves that a middle actuator makes out of turn, to hold the measurement while slower ones'
// steps arrive. They don't wait for a handover, and they aren't hunting. All amounts are efforts.
import ./outlook { Outlook }

pub type Stopgap {
  // It's 1 or -1 while the drive has to give way, and otherwise 0. That outlasts the steps, if the
  // drive couldn't keep up with them.
  giving_way: F64 = 0.0,
  cover: Cover? = none,
}

// The drive is making up for steps that haven't arrived. This is the way that they're going, its
// effort before it began, and the load that it last took more for.
type Cover { direction: F64, base: F64, load: F64 }

pub fn Stopgap.new() -> Stopgap { Stopgap {} }

pub fn Stopgap.is_idle(self) -> Bool { @giving_way == 0.0 and @cover is none }

// A switch has shifted the load by this much.
pub fn Stopgap.allow_for_switch(edit self, shift: F64) {
  if edit @cover is some(cover) { cover.load += shift }
}

// Ends a cover whose steps have arrived, or that has been given back. If the handover asks for
// still more, what's left becomes part of that. Returns whether it leaves some for the handover to
// undo.
pub fn Stopgap.close_cover(edit self, due: F64, outlook: Outlook) -> Bool {
  cover = @cover else return false
  is_owed = cover.outstanding(outlook) > 0.0 and due * cover.direction <= 0.0
  if is_owed and outlook.arrivals.any_toward(cover.direction) { return false }
  @cover = none
  is_owed
}

// Moves on by one reading, and returns the change to make in place of the one that's `due` by the
// drive's handover.
pub fn Stopgap.revise(edit self, due: F64, outlook: Outlook) -> F64 {
  way = @way_to_give(outlook)
  @giving_way = if way == 0.0 { 0.0 } else { way.sign() }

  // An overload that's here comes before one that's ahead.
  needed = outlook.cover_needed()
  if needed != 0.0 {
    @take_cover(needed.sign(), outlook)
    return overriding(needed, due)
  }

  change = overriding(way, overriding(@cover?.returnable(outlook) else 0.0, due))
  if change == 0.0 or (way == 0.0 and not outlook.arrivals.any_toward(-change)) { return change }
  outlook.backed_off(change, may_wait: way == 0.0)
}

fn Stopgap.way_to_give(self, outlook: Outlook) -> F64 {
  for direction in [1.0, -1.0] {
    way = outlook.way_to_give(direction)
    if way > 0.0 and (@giving_way == direction or outlook.blames_steps(direction)) {
      return direction * way
    }
  }

  0.0
}

fn Stopgap.take_cover(edit self, direction: F64, outlook: Outlook) {
  base = if @cover is some(cover) and cover.direction == direction {
    cover.base
  } else {
    outlook.drive.commanded_effort()
  }

  @cover = Cover { direction, base, load: outlook.least_load(direction) }
}

fn Cover.outstanding(self, outlook: Outlook) -> F64 {
  (outlook.drive.commanded_effort() - @base) * @direction
}

// The change that gives back as much as the steps have made room for. A dip in the load makes none,
// since the drive would have to wait out another overload once it had passed.
fn Cover.returnable(self, outlook: Outlook) -> F64 {
  steady = Outlook { ..outlook, loads: outlook.loads.stretched_to(@load) }
  steady.spare(-@direction, @outstanding(outlook))
}

// Returns the urge if there is one, unless the change goes further the same way.
fn overriding(urge: F64, change: F64) -> F64 {
  if urge == 0.0 or (urge * change > 0.0 and change.abs() > urge.abs()) { change } else { urge }
}
