// What the user can say about the meter, which its readings alone can't tell a chain.
import ./actuator { is_usable }

// The chain guesses at whatever is left out.
pub data Meter {
  // The most that a reading can be out by, in the measurement's unit.
  error: F64? = none,
  // The longest normal gap between readings. Any longer one is an outage.
  longest_gap: Duration? = none,
}

pub type MeterError = bad_error | bad_gap

pub MeterError is Shown {
  fn text(self) -> Text {
    match self {
      :bad_error => "the meter's error must be a number from 0 to 1e30"
      :bad_gap => "the meter's longest normal gap must be above zero"
    }
  }
}

// Returns the first thing that's wrong with the description, if anything is.
pub fn Meter.flaw(self) -> MeterError? {
  if @error is some(error) and not (is_usable(error) and error >= 0.0) { return :bad_error }
  if @longest_gap is some(gap) and gap <= 0s { return :bad_gap }
  none
}

// Whether a chain has to accept this description.
pub spec fn Meter.is_sound(self) -> Bool {
  0.0 <= (@error else 0.0) <= 1e30 and (@longest_gap else 1s) > 0s
}
