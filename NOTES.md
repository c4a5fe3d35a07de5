# Notes

## Open questions about the spec
There are none.

## Rules that must always hold
1. No actuator is told to leave its range.
2. No actuator is told to move faster than it can.
3. A stepped actuator is only given whole steps, and never moves again before its rest time ends. In manual it's given nothing, and the output only repeats where it was reported to be.
4. A slow actuator stays put while the next quicker one is within its comfort band.
5. Handing effort down doesn't disturb the measurement, as long as the quicker ones can keep up.
6. Under a steady load that the chain can meet, noisy or not, the measurement reaches its setpoint and the actuators stop hunting. That's for rightly described effects, and under noise for evenly spaced readings. README.md gives the limits beyond that.
7. A bad reading moves nothing, and leaves nothing behind.
8. Noise on the meter doesn't keep a lasting load from being handed down. README.md gives the limits.
9. However outages come, no move is planned further ahead than the longest normal gap, if that's given.
10. The chain never aims off its setpoint by more than the stated error of the meter.
11. No handover time makes a lasting overload wait, and hurrying breaks none of the rules above.
12. No actuator backs off, for a step that's still to come, by more than the quicker ones can make up meanwhile.
13. Whatever its handover, an actuator gives way before an arriving step drives the quicker ones past what they can hold, as far as its speed and rest allow.
14. A step that's on its way never keeps a quicker actuator from meeting a lasting overload. Covering for it breaks none of the rules above.
15. The chain never moves an actuator that's in manual, and never counts on its room.
16. Giving an actuator back never makes a command jump beyond its speed, or cuts a rest short.
17. Whichever actuators are in manual, those in automatic keep all the rules above, as a chain of their own.
18. The chain counts an actuator in manual as being exactly where it was last reported, even between steps. A report within a millionth of a step counts as being on that step.
19. With clean readings and a rightly given lag, a lone overload that's briefer than ten response times is never hurried, and a lasting one is.
20. With fine steps and no rest, effort is handed down about as quickly as with no steps. README.md gives the limits.
21. With clean readings and a rightly given lag, a report never makes the chain take away effort that the load still needs. The one exception is that a report is offset even if the next reading shows no sign of it, as when the load has changed by just as much.
22. A change of setpoint is never taken for the meter's noise, so it doesn't make the chain aim off. README.md gives the limit.

## Other rules that a user would notice
- "The quicker one" is the nearest actuator before it that's in automatic, judged by its last command. A step that's already ordered carries on to its end, unless its own actuator is put in manual.
- A step doesn't wait for a quicker actuator that's in its rest, even though that one can't give way to it.
- A handover aims at the quicker actuator's resting point, and stops once that one is back in its band.
- Only the slowest actuator's band may touch an end of its range. Any other would count as comfortable while stuck at that end, and never get help. So an on/off actuator can only come last.
- A stepped actuator travels at its speed, and its rest starts on arrival. Its command jumps no further than its speed allows for the time since its last move.
- The order of the chain is the user's, and isn't checked against the speeds.
- A slow actuator ignores a kick that only hurries the measurement along. It moves when the quicker one would have to stay outside its band.
- A stepped actuator waits longer for a mild strain than for a heavy one, and brief strains don't add up. It may then take several steps at once.
- If the strain has more than doubled since the last reading, a step waits for the next reading to bear that out.
- The wait for a step starts again once the quicker one is in its band, or a step would no longer help. If the readings have glitched in the last 100 response times, a step has to be of no help for over two response times.
- A step is only taken if it ends a problem, or shrinks it by a quarter of the step. Holding the measurement comes before comfort. So a quick actuator can stay outside a band that's narrower than the next one's step.
- An overload's ten response times are counted from the first reading that shows it, and an outage counts as one usual gap. A lone spike that hides the overload is a break.
- With a lag, a break that only shows in where the measurement is heading has to last two readings. An overload that seems to have halved since the last reading isn't hurried until the next.
- Under noise, an overload is judged by the averaged load, or by single readings that are beyond the limit by more than the noise or the meter's stated error. Once it has lasted, all of the averaged shortfall is made up.
- In a longer chain, each actuator's ten response times run at once, but it still stays put until the one before it is outside its band. An actuator's own step ends an overload once it's ordered, but only causes one as it's taken. A slower one's step only counts as far as it has arrived.
- A hurried smooth actuator goes no faster than the response time asks and the quickest can offset.
- A hurried step waits for the next reading if the load has just jumped by over a step. It includes the steps that would fall due during its rest, and is cut short if it's more than the speed allows for the time since the last move.
- A cover is given back as soon as the arriving step makes room, so the quicker ones stay at their limit until then. A dip in the load makes no such room. The actuator keeps any part that the quicker ones will need to get into their bands, and leaves to its handover what it hasn't given back by the time the step arrives.
- An actuator gives way a response time before the quicker ones would reach their limit. One that's slower than the arriving step starts as soon as they can make up for it. Rule 4 comes first, so it still waits while the one before it is in its band.
- If a change of load overloads the quicker ones by more than an arriving step will add in ten response times, that's an overload like any other, unless the actuator is giving way already.
- A stepped actuator that backs off for an arriving step takes enough steps to last through its rest. If the quicker ones can't make up that many yet, it waits until it has to give way. It then also takes any steps that they can make up for and will need to get into their bands.
- A stepped quickest actuator can leave an error of up to 0.6 of a step. It answers a wild reading like any other, and then has to stay there through its rest.
- A slow actuator only turns back if its load has changed, or the quicker ones can't hold the measurement, and in either case only for more than noise could explain. Giving way to a step and giving back a cover aren't held to that. The rule stops hunting, but in a long or stepped chain it can leave a middle actuator outside its band until the load changes.
- A middle actuator only gets back into its band once the one before it has been pushed across its own band. If the middle one is barely outside a very narrow band, the next one can creep for hours. The measurement doesn't show it.
- If noise is more than the quickest actuator can follow, the shift that this would cause in the measurement is trimmed away, with a time constant of 20 response times. Clean readings get no trim.
- Readings that swing quickly are averaged for handovers, whatever makes them swing and whatever the meter's stated error. That includes a load that cycles, and the ringing from readings that come late.
- A quickly cycling load whose average is an overload is a lasting overload. Once it has turned six times, breaks of up to about two response times may not count as breaks, even if the meter's error is given as 0.
- A setpoint that has turned six times, with under 12 response times between turns, is handed down by its average. That ends once it has been still for twice its longest pause, or for 12 response times. Any dip to what the quicker ones can hold is a break in an overload.
- Readings go on being averaged for up to 100 response times after the noise has stopped.
- An outage counts in full toward a stepped actuator's rest, and for where the actuators have got to. Otherwise it counts as one usual gap, and no more than the meter's `longest_gap`, so a meter that's often out slows the chain down.
- The usual gap is the longest recent one, and fades with a time constant of a response time, or four readings if that's longer. Before the first reading, it's the response time. A gap that's longer than `longest_gap` goes into it as that long.
- After a long gap between readings, a sluggish measurement is hurried less for up to a `lag`, in case the next is as long. That goes by the whole gap even if `longest_gap` is given, since a kick that's held through the next outage would overshoot.
- A reading with no elapsed time is ignored, and the commands in force are returned. A rest that's counted from the next reading doesn't start at it.
- A report counts as having been true since the last reading. It may jump, and it changes no other command until the next reading.
- A reported change is a change of load that's known exactly. The quickest actuator in automatic offsets it at the next reading, except as far as it makes up for a load that the chain couldn't answer, or hasn't yet. The slower ones take it over by their usual rules. It's never taken for noise, so it can turn an actuator back even if it's smaller than the noise.
- If a load comes while a report is still showing through the lag, the offset goes no further than that load allows. What has been offset already comes back by feedback, as for any new load. If a load that a report went toward goes meanwhile, the part of the report that's still to show is offset then.
- A stepped actuator that's reported on a step is shown at the step's own position. Between steps, it has no step number.
- A report starts a new rest if it moves a stepped actuator, even by part of a step. So does any report while a step is on its way, even one at its command. Time in manual counts toward a rest.
- An actuator that's given back starts its handover afresh, and so does one that stops being the quickest. The others keep what they've built up toward a step, and any cover.
- An overload's ten response times run on for an actuator that's in manual. If none before it is in automatic, any error counts as its overload. When one is taken out, the next goes by how long those that are left before it have been overloaded.
- Taking an actuator out or giving it back lets every actuator turn back once, whatever the rule against hunting says.
- While all are in manual, readings are accepted and nothing builds up to be paid back.
- So that floats neither overflow nor lose a step, numbers must be within 1e30 of zero, speeds, effects and steps at least 1e-30 in size, and a step at least 1e-9 of either end of its range. A stepped actuator's range, resting point and start must be on its steps.
