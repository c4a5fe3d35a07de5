# Notes

## Open questions about the spec
There are none.

## Rules that must always hold
README.md gives the limits of rules 4 to 8 and 12, and of the last part of rule 10.

1. No actuator is told to leave its range or to move faster than it can, even when it has just been given back.
2. A stepped actuator is only given whole steps, and never moves again before its rest time ends. Giving it back doesn't cut a rest short.
3. A slow actuator stays put while the next quicker one is within its comfort band.
4. Handing effort down doesn't disturb the measurement, as long as the quicker ones can keep up. So no actuator backs off, for a step that's still to come, by more than they can make up meanwhile. And whatever its handover, it gives way before an arriving step drives them past what they can hold, as far as its speed and rest allow.
5. Under a steady load that the chain can meet, noisy or not, the measurement reaches its setpoint and the actuators stop hunting. That's for rightly described effects, and under noise for evenly spaced readings.
6. Noise on the meter doesn't keep a lasting load from being handed down.
7. With fine steps and no rest, effort is handed down about as quickly as with no steps.
8. An overload that has lasted ten response times is hurried, whatever the handover times and whatever steps are on their way. With clean readings and a rightly given lag, a lone briefer one never is.
9. A bad reading moves nothing, and leaves nothing behind.
10. The chain never aims off its setpoint by more than the meter's stated error, or plans a move further ahead than its stated longest gap. It never takes a change of setpoint for noise, so that doesn't make it aim off.
11. The chain never moves an actuator that's in manual, or counts on its room. It counts it as being exactly where it was last reported, even between steps, or on a step if that's within a millionth of one. Those in automatic keep all these rules, as a chain of their own.
12. With clean readings and a rightly given lag, a report never makes the chain take away effort that the load still needs. The one exception is that a report is offset even if the next reading shows no sign of it.

## Other rules that a user would notice
### Handovers and steps
- The order of the chain is the user's, and isn't checked against the speeds.
- A slow actuator ignores a kick that only hurries the measurement along, and such a kick is no overload. It moves when the quicker one would have to stay outside its band.
- A stepped actuator waits longer for a mild strain than for a heavy one, and brief strains don't add up. It may then take several steps at once. If the strain has more than doubled since the last reading, it waits for the next to bear that out.
- The wait for a step starts again once the quicker one is in its band, or a step would no longer help. If the readings have glitched in the last 100 response times, a step has to be of no help for over two response times.
- A step is only taken if it ends a problem, or shrinks it by a quarter of the step. Holding the measurement comes before comfort. So a quick actuator can stay outside a band that's narrower than the next one's step.
- While a stepped quickest actuator rests, the smooth ones only get a step ahead of it.
- A slow actuator only turns back if its load has changed, or the quicker ones can't hold the measurement, and in either case only for more than noise could explain. Giving way to a step and giving back a cover aren't held to that, and every actuator may turn back once after any has been taken out or given back. The rule stops hunting, but in a long or stepped chain it can leave a middle actuator outside its band until the load changes.
- A middle actuator only gets back into its band once the one before it has been pushed across its own band. If the middle one is barely outside a very narrow band, the next one can creep for hours. The measurement doesn't show it.

### Overloads
- An overload's ten response times are counted from the first reading that shows it. In a longer chain, they run at once for each actuator.
- An actuator's own step ends an overload once it's ordered, but only causes one as it's taken. A slower one's step only counts as far as it has arrived.
- With a lag, an overload ends as soon as two readings show the measurement heading back to what can be held, and one that has shrunk is only hurried by what's left of it. One that seems to have halved since the last reading isn't hurried until the next.
- Under noise, an overload is judged by the averaged load, or by single readings that are beyond the limit by more than the noise or the meter's stated error. Once it has lasted, all of the averaged shortfall is made up.
- A quickly cycling load whose average is an overload is a lasting overload. Once it has turned six times, breaks of up to about two response times may not count as breaks, even if the meter's error is given as 0.
- Only the missing part is hurried. A smooth actuator goes no faster than the response time asks and the quickest can offset.
- A hurried stepped actuator takes the fewest steps that end the overload or come nearest, or those that would fall due during its rest if that's more. It waits for the next reading if the load has just jumped by over a step.

### While a step is on its way
- A middle actuator covers for the step once the overload has lasted. A stepped one only covers with steps that it can give back in time.
- A cover is given back as soon as the arriving step makes room, so the quicker ones stay at their limit until then. A dip in the load makes no such room. The actuator keeps any part that the quicker ones will need to get into their bands, and leaves to its handover what it hasn't given back by the time the step arrives.
- An actuator gives way a response time before the quicker ones would reach their limit. One that's slower than the arriving step starts as soon as they can make up for it.
- If a change of load overloads the quicker ones by more than an arriving step will add in ten response times, that's an overload like any other, unless the actuator is giving way already.
- A stepped actuator that backs off for an arriving step takes enough steps to last through its rest. If the quicker ones can't make up that many yet, it waits until it has to give way. It then also takes any steps that they can make up for and will need to get into their bands.

### Readings
- A reading with no elapsed time is ignored, and the commands in force are returned. A rest that's counted from the next reading doesn't start at it.
- The correction for noise has a time constant of 20 response times. Clean readings get none.
- Readings that swing quickly are averaged for handovers, even if it's the ringing from late readings that makes them swing. That goes on for up to 100 response times after they've stopped.
- A setpoint stops being handed down by its average once it has been still for twice its longest pause, or for 12 response times. While it swings, any dip to what the quicker ones can hold is a break in an overload.
- An outage counts in full toward a stepped actuator's rest, and for where the actuators have got to. Otherwise, as for an overload's wait, it counts as one usual gap. So a meter that's often out slows the chain down.
- The usual gap is the longest recent one, and fades with a time constant of a response time, or four readings if that's longer. Before the first reading, it's the response time. A gap that's longer than `longest_gap` is an outage, and goes into it as that long.
- After a long gap between readings, a sluggish measurement is hurried less for up to a `lag`, in case the next is as long. That goes by the whole gap even if `longest_gap` is given, since a kick that's held through the next outage would overshoot.

### Manual
- A report counts as having been true since the last reading, and ends any step that the actuator had on its way. That starts a new rest, even if the report is of its command. Time in manual counts toward a rest.
- The slower actuators take a reported change over by their usual rules. It's never taken for noise, so it can turn one back even if it's smaller than the noise.
- A report goes toward a shortfall however large either is, and even if a lag hides most of the load so far. What the quickest can't offset at once fades as any error does.
- If a load comes while a report is still showing through the lag, the offset goes no further than that load allows. What has been offset already comes back by feedback, as for any new load. If a load that a report went toward goes meanwhile, the part of the report that's still to show is offset then.
- An actuator that's given back starts its handover afresh, and so does one that stops being the quickest. The others keep what they've built up toward a step, and any cover.
- An overload's ten response times run on for an actuator that's in manual, so it may help as soon as it's given back. If none before it is in automatic, any error counts as its overload. When one is taken out, the next goes by how long those that are left before it have been overloaded.
- While all are in manual, readings are accepted and nothing builds up to be paid back.
