# Notes

## Open questions about the spec
- **Should a handover carry on until the quicker actuator is back at its resting point?** The spec says that a slow actuator stays put while the quicker one is within its comfort band, and that's taken literally. A handover aims at the resting point, but stops once the quicker one is back in its band. To have it come all the way home, give it a narrow band.
- **May a comfort band reach the end of its range?** An actuator that's stuck at that end would count as comfortable, so the next one could never help it, and the measurement would stay wrong. Such a description is refused, except for the slowest actuator. So an on/off actuator can only come last.
- **What is a stepped actuator's speed?** Its command has to jump. Here the jump is no more than its speed allows for the time since its last move, it's taken to travel there at that speed, and its rest time starts when it arrives.

## Rules that must always hold
1. No actuator is told to leave its range.
2. No actuator is told to move faster than it can.
3. A stepped actuator is only given whole steps, and never moves again before its rest time ends.
4. A slow actuator stays put while the next quicker one is within its comfort band.
5. Handing effort down doesn't disturb the measurement, as long as the quicker ones can keep up.
6. Under a steady load that the chain can meet, the measurement reaches its setpoint and the actuators stop hunting.
7. A bad reading moves nothing, and leaves nothing behind.
