# Notes

## Open questions about the spec
- **Does rule 6 have to hold if the effects are described wrongly, or if noisy readings are also unevenly spaced?** Today a few such chains hunt, and README.md says how many. The chain can't tell the error in its own model from a change of load. To stop that, it would have to learn each effect, or turn back less readily after a real change of load.
- **Should a slow actuator hurry when the measurement can't be held without it?** Today it keeps to its `handover`. With one of ten minutes, a generator that could have closed a 100 kW gap in 50 seconds still left 21 kW after five minutes. The alternative is full speed whenever the quicker ones are at their limits, which would also chase brief overloads.

## Rules that must always hold
1. No actuator is told to leave its range.
2. No actuator is told to move faster than it can.
3. A stepped actuator is only given whole steps, and never moves again before its rest time ends.
4. A slow actuator stays put while the next quicker one is within its comfort band.
5. Handing effort down doesn't disturb the measurement, as long as the quicker ones can keep up.
6. Under a steady load that the chain can meet, noisy or not, the measurement reaches its setpoint and the actuators stop hunting.
7. A bad reading moves nothing, and leaves nothing behind.
8. Noise on the meter doesn't keep a lasting load from being handed down. README.md gives the limits.
9. However outages come, no move is planned further ahead than the longest normal gap, if that's given.
10. The chain never aims off its setpoint by more than the stated error of the meter.

## Other rules that a user would notice
- "The quicker one" is the actuator just before it in the chain, judged by its last command. A step that's already ordered carries on to its end.
- A handover aims at the quicker actuator's resting point, and stops once that one is back in its band.
- Only the slowest actuator's band may touch an end of its range. Any other would count as comfortable while stuck at that end, and never get help. So an on/off actuator can only come last.
- A stepped actuator travels at its speed, and its rest starts on arrival. Its command jumps no further than its speed allows for the time since its last move.
- The order of the chain is the user's, and isn't checked against the speeds.
- A slow actuator ignores a kick that only hurries the measurement along. It moves when the quicker one would have to stay outside its band.
- A stepped actuator waits longer for a mild strain than for a heavy one, and brief strains don't add up. It may then take several steps at once.
- If the strain has more than doubled since the last reading, a step waits for the next reading to bear that out.
- The wait for a step starts again once the quicker one is in its band, or a step would no longer help. If the readings have glitched in the last 100 response times, a step has to be of no help for over two response times.
- A step is only taken if it ends a problem, or shrinks it by a quarter of the step. Holding the measurement comes before comfort. So a quick actuator can stay outside a band that's narrower than the next one's step.
- A stepped quickest actuator can leave an error of up to 0.6 of a step. It answers a wild reading like any other, and then has to stay there through its rest.
- A slow actuator only turns back if its load has changed, or the quicker ones can't hold the measurement, and in either case only for more than noise could explain. This stops hunting, but in a long or stepped chain it can leave a middle actuator outside its band until the load changes.
- A middle actuator only gets back into its band once the one before it has been pushed across its own band. If the middle one is barely outside a very narrow band, the next one can creep for hours. The measurement doesn't show it.
- If noise is more than the quickest actuator can follow, the shift that this would cause in the measurement is trimmed away, with a time constant of 20 response times. Clean readings get no trim.
- Readings that swing quickly are averaged for handovers, whatever makes them swing and whatever the meter's stated error. That includes a load that cycles, and the ringing from readings that come late.
- Readings go on being averaged for up to 100 response times after the noise has stopped.
- An outage counts in full toward a stepped actuator's rest, and for where the actuators have got to. Otherwise it counts as one usual gap, and no more than the meter's `longest_gap`, so a meter that's often out slows the chain down.
- The usual gap is the longest recent one, and fades with a time constant of a response time, or four readings if that's longer. Before the first reading, it's the response time. A gap that's longer than `longest_gap` goes into it as that long.
- After a long gap between readings, a sluggish measurement is hurried less for up to a `lag`, in case the next is as long. That goes by the whole gap even if `longest_gap` is given, since a kick that's held through the next outage would overshoot.
- A reading with no elapsed time is ignored, and the commands in force are returned.
- So that floats neither overflow nor lose a step, numbers must be within 1e30 of zero, speeds, effects and steps at least 1e-30 in size, and a step at least 1e-9 of either end of its range. A stepped actuator's range, resting point and start must be on its steps.
