// Keeps the changes that a chain is told of from looking like noise.
//
// The gauge's two filters measure noise by how their signals go to and fro. So a known change is
// added to all that a filter remembers, by the time that it shows in that filter's signal, which
// then seems not to have moved. There are three kinds:
// - A report says that an actuator in manual has added some effort, so the load on the others has
//   fallen by as much. The present load shows that at once, and the error as the lag lets it.
// - A change of setpoint shows in both at the next reading.
// - A switch puts an actuator in manual or gives it back, so its effort leaves or joins the drives'
//   and their load. Nothing has really moved, so it's all counted afresh at once.
//
// The rest of the package learns of them from here. Reports and setpoints come in each reading's
// `Load.known`, from which `Offset` offsets a report, and the planner tells it from a surprise. A
// switch gives a shift, which the planner adds to the loads that it remembers.
part of gauge

// `effort` is what the actuator has added. It waits here, and nowhere else, for the next reading.
pub fn Gauge.allow_for_report(edit self, effort: F64) {
  @reported += effort
  @present_filter.shift(-effort)
}

// Allows for all that this reading shows of the reports and the setpoint, before it's looked at.
fn Gauge.allow_for_known(edit self, setpoint: F64, pace: Pace) -> Known {
  reported = replace(edit @reported, 0.0)
  newly_felt = pace.shown * (@unfelt + reported)
  @unfelt = @unfelt + reported - newly_felt
  @filtered_error -= newly_felt
  @filter.shift(-newly_felt)

  setpoint_change = setpoint - replace(edit @setpoint, setpoint)
  @filtered_error += setpoint_change
  @filter.shift(setpoint_change)
  @error += setpoint_change
  @present += setpoint_change
  @present_filter.shift(setpoint_change)
  Known { setpoint_change, reported, unfelt: @unfelt }
}

// `effort` is that of an actuator that joins the drives, and is negative for one that leaves.
// Returns how far that shifts the load by the last reading.
pub fn Gauge.allow_for_switch(edit self, effort: F64, reach: F64) -> F64 {
  @felt += effort
  @present += effort
  @present_filter.shift(effort)

  // A new reach changes how much of the error counts. With no drives left, the old one is kept,
  // since the load and the noise still have to be followed.
  before = @counted_error()
  if reach > 0.0 { @reach = reach }
  after = @counted_error()

  // The filter starts again from there too.
  @filter.shift(effort + after - @filtered_error)
  @filtered_error = after
  effort + after - before
}
