// Steers one measurement with a chain of actuators, from quick and small to slow and large.

pub module

import ./src/actuator
import ./src/span

pub type Actuator = actuator.Actuator
pub type Flaw = actuator.Flaw
pub type Span = span.Span
