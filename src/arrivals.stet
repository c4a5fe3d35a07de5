// The steps that have been ordered and haven't all arrived. They're summed up in a few numbers, so
// that an update's time stays in proportion to the length of the chain. That's exact for one step
// each way, and for more it gives bounds.
//
// Amounts are efforts, times are seconds from this reading, and a direction is 1 or -1.
import ./drive { Drive }

pub type Arrivals { rising: Ramp, falling: Ramp }

// The steps that go one way.
type Ramp { amount: F64 = 0.0, total_speed: F64 = 0.0, least_speed: F64 = F64.infinity() }

pub fn Arrivals.new() -> Arrivals { Arrivals { rising: Ramp {}, falling: Ramp {} } }

pub fn Arrivals.add(edit self, drive: Drive) {
  on_its_way = drive.effort_on_its_way()
  if on_its_way == 0.0 { return }

  edit ramp = if on_its_way > 0.0 { @rising } else { @falling }
  ramp.amount += on_its_way.abs()
  ramp.total_speed += drive.actuator.effort_speed()
  ramp.least_speed = min(ramp.least_speed, drive.actuator.effort_speed())
}

fn Arrivals.ramp(self, direction: F64) -> Ramp {
  if direction > 0.0 { @rising } else { @falling }
}

pub fn Arrivals.any_toward(self, direction: F64) -> Bool { @ramp(direction).amount > 0.0 }

pub fn Arrivals.is_empty(self) -> Bool { @rising.amount == 0.0 and @falling.amount == 0.0 }

pub fn Arrivals.total(self) -> F64 { @rising.amount - @falling.amount }

// The most that they can move the total effort this way in a second.
pub fn Arrivals.speed(self, direction: F64) -> F64 { @ramp(direction).total_speed }

// The furthest that they can have moved the total effort this way, at any time between these two.
pub fn Arrivals.peak(self, direction: F64, from: F64, until: F64) -> F64 {
  crest = min(max(@ramp(direction).least_time(), from), until)
  max(@most_at(direction, crest), max(@most_at(direction, from), @most_at(direction, until)))
}

// How far ahead they end up of a slower drive, which starts to give way at this time, and then
// stands still while they move the quicker one across its band. It's minus infinity if the drive
// keeps pace.
pub fn Arrivals.lead_over(self, direction: F64, speed: F64, start: F64, band: F64) -> F64 {
  ramp = @ramp(direction)
  if speed >= ramp.total_speed { return -F64.infinity() }
  end = max(ramp.least_time(), start)
  @most_at(direction, end) - speed * max(end - start - band / ramp.total_speed, 0.0)
}

fn Arrivals.most_at(self, direction: F64, time: F64) -> F64 {
  @ramp(direction).most_at(time) - @ramp(-direction).least_at(time)
}

fn Ramp.least_time(self) -> F64 {
  if @amount == 0.0 { 0.0 } else { @amount / @total_speed }
}

fn Ramp.most_at(self, time: F64) -> F64 {
  if @amount == 0.0 { 0.0 } else { min(@amount, @total_speed * time) }
}

fn Ramp.least_at(self, time: F64) -> F64 {
  if @amount == 0.0 { 0.0 } else { min(@amount, @least_speed * time) }
}
