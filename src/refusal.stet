// What can be wrong with what the user says about an actuator that's driven by hand.
import ./actuator { Actuator }

pub type ManualError = bad_index(Int) | bad_position | out_of_range | between_steps

pub ManualError is Shown {
  fn text(self) -> Text {
    match self {
      :bad_index(index) => "the chain has no actuator at index {index}"
      :bad_position => "the position must be a number"
      :out_of_range => "the position must be in the actuator's range"
      :between_steps => "the actuator must be reported on one of its steps before it's given back"
    }
  }
}

// Returns why the actuator can't be at this position, if it can't.
pub fn flaw_in_report(actuator: Actuator, position: F64) -> ManualError? {
  claim (result is none) == actuator.can_be_at(position)

  if position.is_nan() { return :bad_position }
  if not actuator.range.has(position) { return :out_of_range }
  none
}
