# Notes

## Open questions about the spec
- **Should a step wait for a quicker actuator that's in its rest, and so can't give way?** Here it doesn't, since the ticket lets such a step show. With the ticket's stepped engine, a generator's speed of 2 and a load of 290, the measurement goes 3 kW high for two seconds, and it's 60 kW with a rest of 60 s and a load of 190. Waiting would avoid that, but would delay the help in an overload.

## Rules that must always hold
1. No actuator is told to leave its range.
2. No actuator is told to move faster than it can.
3. A stepped actuator is only given whole steps, and never moves again before its rest time ends.
4. A slow actuator stays put while the next quicker one is within its comfort band.
5. Handing effort down doesn't disturb the measurement, as long as the quicker ones can keep up.
6. Under a steady load that the chain can meet, noisy or not, the measurement reaches its setpoint and the actuators stop hunting. That's for rightly described effects, and under noise for evenly spaced readings. README.md gives the limits beyond that.
7. A bad reading moves nothing, and leaves nothing behind.
8. Noise on the meter doesn't keep a lasting load from being handed down. README.md gives the limits.
9. However outages come, no move is planned further ahead than the longest normal gap, if that's given.
10. The chain never aims off its setpoint by more than the stated error of the meter.
11. No handover time makes a lasting overload wait, and hurrying breaks none of the rules above.
12. No actuator backs off, for a step that's still to come, by more than the quicker ones can make up meanwhile.
13. Whatever its handover, an actuator gives way before an arriving step drives the quicker ones past what they can hold, as far as its speed and rest allow.
14. A step that's on its way never keeps a quicker actuator from meeting a lasting overload. Covering for it breaks none of the rules above.

## Other rules that a user would notice
- "The quicker one" is the actuator just before it in the chain, judged by its last command. A step that's already ordered carries on to its end.
- A handover aims at the quicker actuator's resting point, and stops once that one is back in its band.
- Only the slowest actuator's band may touch an end of its range. Any other would count as comfortable while stuck at that end, and never get help. So an on/off actuator can only come last.
- A stepped actuator travels at its speed, and its rest starts on arrival. Its command jumps no further than its speed allows for the time since its last move.
- The order of the chain is the user's, and isn't checked against the speeds.
- A slow actuator ignores a kick that only hurries the measurement along. It moves when the quicker one would have to stay outside its band.
- A stepped actuator waits longer for a mild strain than for a heavy one, and brief strains don't add up. It may then take several steps at once.
- If the strain has more than doubled since the last reading, a step waits for the next reading to bear that out.
- The wait for a step starts again once the quicker one is in its band, or a step would no longer help. If the readings have glitched in the last 100 response times, a step has to be of no help for over two response times.
- A step is only taken if it ends a problem, or shrinks it by a quarter of the step. Holding the measurement comes before comfort. So a quick actuator can stay outside a band that's narrower than the next one's step.
- An overload's ten response times are counted from the first reading that shows it, and an outage counts as one usual gap. A lone spike that hides the overload is a break.
- Under noise, an overload is judged by the averaged load, or by single readings that are beyond the limit by more than the noise or the meter's stated error. Once it has lasted, all of the averaged shortfall is made up.
- In a longer chain, each actuator's ten response times run at once, but it still stays put until the one before it is outside its band. An actuator's own step ends an overload once it's ordered, but only causes one as it's taken. A slower one's step only counts as far as it has arrived.
- A hurried smooth actuator goes no faster than the response time asks and the quickest can offset.
- A hurried step waits for the next reading if the load has just jumped by over a step. It includes the steps that would fall due during its rest, and is cut short if it's more than the speed allows for the time since the last move.
- A cover is given back as soon as the arriving step makes room, so the quicker ones stay at their limit until then. A dip in the load makes no such room. The actuator keeps any part that the quicker ones will need to get into their bands, and leaves to its handover what it hasn't given back by the time the step arrives.
- An actuator gives way a response time before the quicker ones would reach their limit. One that's slower than the arriving step starts as soon as they can make up for it. Rule 4 comes first, so it still waits while the one before it is in its band.
- If a change of load overloads the quicker ones by more than an arriving step will add in ten response times, that's an overload like any other, unless the actuator is giving way already.
- A stepped actuator that backs off for an arriving step takes enough steps to last through its rest. If the quicker ones can't make up that many yet, it waits until it has to give way. It then also takes any steps that they can make up for and will need to get into their bands.
- A stepped quickest actuator can leave an error of up to 0.6 of a step. It answers a wild reading like any other, and then has to stay there through its rest.
- A slow actuator only turns back if its load has changed, or the quicker ones can't hold the measurement, and in either case only for more than noise could explain. Giving way to a step and giving back a cover aren't held to that. The rule stops hunting, but in a long or stepped chain it can leave a middle actuator outside its band until the load changes.
- A middle actuator only gets back into its band once the one before it has been pushed across its own band. If the middle one is barely outside a very narrow band, the next one can creep for hours. The measurement doesn't show it.
- If noise is more than the quickest actuator can follow, the shift that this would cause in the measurement is trimmed away, with a time constant of 20 response times. Clean readings get no trim.
- Readings that swing quickly are averaged for handovers, whatever makes them swing and whatever the meter's stated error. That includes a load that cycles, and the ringing from readings that come late.
- A quickly cycling load whose average is an overload is a lasting overload. Once it has turned six times, breaks of up to about two response times may not count as breaks, even if the meter's error is given as 0.
- Readings go on being averaged for up to 100 response times after the noise has stopped.
- An outage counts in full toward a stepped actuator's rest, and for where the actuators have got to. Otherwise it counts as one usual gap, and no more than the meter's `longest_gap`, so a meter that's often out slows the chain down.
- The usual gap is the longest recent one, and fades with a time constant of a response time, or four readings if that's longer. Before the first reading, it's the response time. A gap that's longer than `longest_gap` goes into it as that long.
- After a long gap between readings, a sluggish measurement is hurried less for up to a `lag`, in case the next is as long. That goes by the whole gap even if `longest_gap` is given, since a kick that's held through the next outage would overshoot.
- A reading with no elapsed time is ignored, and the commands in force are returned.
- So that floats neither overflow nor lose a step, numbers must be within 1e30 of zero, speeds, effects and steps at least 1e-30 in size, and a step at least 1e-9 of either end of its range. A stepped actuator's range, resting point and start must be on its steps.
