# Reviews

The four bugs below and item 9 have since been fixed. The owner has chosen to keep the other items as built.

## 2027-01-08, of commit 59382a9
One bug was found. The cases below use the battery, the engine, the generator and the process of TICKET.md's cases, with a response of 1 s and a clean reading every 0.1 s, unless they say otherwise.

### What was tried
All of it went through the public calls, from a caller that isn't committed.
- 4,000 random chains of two to five, through changes of load, outages, reports and giving back. All that had a load that they could hold settled. So did 1,500 with very long handovers, and 1,000 with a noisy meter and one actuator in manual.
- 1,500 chains against twins whose effects and loads were negated, or scaled by up to 2^40 either way. They got the same commands.
- Reports that make up part of a shortfall. 500 with a shortfall within the range of those in automatic were right, and larger ones gave the bug below.
- Meters that round or repeat their readings, readings up to 10 minutes apart, slow ramps of load, and reports that jitter. Nothing was wrong.
- Chains of 1,000 to 100,000. An update took from 0.1 ms to 16 ms, about in proportion.
- Gaps that README.md and NOTES.md name. Those that could hurt are listed last.

### Bug: a report that makes up part of a large shortfall sends a flat-out actuator the wrong way
**Input.** The chain is a stepped engine and the generator. The engine has a range of 0 to 200, a speed of 10, a resting point of 100, a band of 50 to 150, steps of 50 and a rest of 90 s, and has been still for 1,000 s. The generator is in manual at 200 from the start, and the load is 800. At 300 s the engine is flat out at 200, and the measurement is -700. The generator is then raised to 800 by hand, and `set_manual(1, 800.0)` reports that.

**The right answer.** The engine stays at 200, and the measurement goes to -100. The whole 600 goes toward the shortfall, and NOTES.md says that a report is offset "except as far as it makes up for a load that the chain was too limited to answer". The engine does stay at 200 if the same move isn't reported.

**What it did.** At the next reading, which is -100, it sent the engine from 200 to 0. The measurement fell to -300, and the engine wasn't sent back for 110 s. It does the same with a `lag` of 2 s.

It was seen only where the shortfall and the report were both larger than the whole range of the actuators in automatic, as they can well be when the large one is in manual. Smooth actuators do it too, more briefly:
- The battery and the generator, with a `lag` of 1 s. The generator is in manual at 200, the load is 700, and at 100 s it's reported at 700. The battery should stay at 100. It's at 0 after 0.5 s, while the measurement is -421.
- README.md's two valves, with a response and a `lag` of 2 s, read every 0.5 s. The large one is in manual at 20, and the flow is 40 short with the small one fully open. The large one is reported at 50, which leaves the flow 10 short. The small one closes from 100 to 43.

### For the owner to decide
README.md or NOTES.md allows each of these, but they could hurt a user.
1. **A load of one second can cost over 11 minutes of error.** With just the battery and the generator, a load of 700 that lasts 1 s sends the generator from 200 to 900. That order can't be called back, so the measurement goes up to 600 too high, and is high for 694 s. Should a brief load get so many steps at once, or an order be allowed to stop at the next step?
2. **A stepped command can jump far beyond its speed.** In that case it moves by 700 at one reading, with a speed of 2, since the generator had been still for 1,000 s. SPEC.md says that every command respects its speed. This is only safe if the actuator ramps by itself.
3. **A program that restarts while an actuator is between steps answers a move that didn't happen.** The start has to be on a step, so a generator that has long been at 225 is described as starting at 200, and then reported at 225. The chain offsets the 25, and the measurement dips by 20. If the battery has steps of 10 and a rest of 30 s, it stays 20 low through that rest. README.md doesn't mention this case.
4. **One wild reading moves a stepped quickest actuator.** With the generator alone, a single reading of -9,999 sends it to 300. The measurement is up to 100 high for 189 s.
5. **A step doesn't wait for a resting engine.** With steps of 50 and a rest of 120 s on the engine, a speed of 5 on the generator and a load of 400, the measurement goes 150 too high.
6. **Without a `Meter`, outages and pulses leave errors.** Beside the battery and a smooth generator, two outages of two minutes in a handover caused a dip of 82, against 4 with a `longest_gap`. Two minutes of pulses of 300 left the measurement about 5 off, against 0.4 with an `error` of 0.5.

## 2027-01-08, a second review, of commit b57fa94
Three more bugs were found, and the one above is still open. The cases use the same actuators, process and readings as above, unless they say otherwise. "The smooth generator" is the generator with no steps. Where there's a `lag`, the process has just that lag, and the load shows through it too.

### What was tried
All of it went through the public calls, from a caller that isn't committed. It looked at what the first review didn't: fine steps, long lags, changes of setpoint and very unequal sizes.
- Fine steps in each place of a chain, against a smooth twin. In the middle they changed little, and in the last place an overload took up to 30% longer to meet. In the first place they gave bug 1.
- 12,000 random chains with a `lag` of up to 60 s, each with a move by hand that was reported, against a twin where it wasn't. Six of the worst were followed through. They led to bug 2, apart from two that are item 5 above and a stepped quickest actuator's allowed error.
- Brief and lasting loads with a `lag` of up to 10 minutes. The brief ones gave bug 3. No step took a chain of three beyond a lasting load.
- 8,000 random chains through changes of load and setpoint, with each actuator up to 300 times the size of the last. All but 9 held their setpoint after 100 minutes. Those were chains of four with a handover of 10 minutes in them, and were still shifting effort. They weren't followed further.
- Setpoints that go to and fro. See item 9.

### Bug 1: fine steps on the quickest actuator slow a handover from seconds to hours
**Input.** The chain is the battery, with steps of 0.01 and no rest, and the smooth generator. The load is 90.

**The right answer.** The battery is back in its band after about 30 s, as it is with no steps or with steps of 1. The `handover` is 10 s, the generator needs 30 s to move by 60, and the battery can offset 200 a second. Neither README.md nor NOTES.md lets a step's size slow a handover, and finer steps should only bring the answer nearer to the smooth one.

**What it did.** It took 518 s, and the same with a `handover` of 0. Meanwhile the battery lacks the room that the chain is there to keep. When the load rose to 150 at 60 s, the measurement was off by over 1 for 18 s, against 4 s with no steps.

The time grows as the steps get finer and the readings rarer. It wasn't seen with the stepped generator.
- Read every 0.5 s, it takes 260 s with steps of 0.1, and over 7 hours with steps of 0.001, which is a battery that's set in whole watts.
- Take README.md's valves, with the large one smooth, a response of 2 s, a reading every 0.5 s and the flow 4.5 short. It takes 23 s if the small one is smooth, 96 s if it has steps of 0.1%, and 377 s if it has the 4,096 steps of a 12-bit output.

### Bug 2: with a long `lag`, a report that helps with a new load gets a step the wrong way
**Input.** The chain is the battery, the engine and the generator, with a `lag` of 20 s. The engine has steps of 50 and a rest of 90 s, and has been still for 1,000 s. The generator is in manual at 200 from the start, and the load is 500. At 5 s the battery is flat out, and the measurement is -90. The generator is then raised to 650 by hand, and that's reported.

**The right answer.** That leaves 50 for the others to add, so the engine stays at 100 or goes up, and the measurement settles. NOTES.md says that a slow actuator "moves when the quicker one would have to stay outside its band", and the battery would only have to stay above it. If the same move isn't reported, the measurement is within 5 of 0 from 18 s on.

**What it did.** At 21.2 s, with the battery flat out and the measurement at -12, it sent the engine down from 100 to 0. The measurement fell to -50, the engine wasn't sent up until 121.2 s, and the error was over 5 until 136 s. A `Meter` with an `error` of 0 makes no difference.

Unlike the first review's bug, this needs no shortfall or report beyond the range of those in automatic, which is 600 here. It also happens with a `lag` of 60 s, a load of 300, and the generator reported at 450 after 5 s. It wasn't seen in this chain with a `lag` of 10 s. A smooth engine also goes the wrong way, as far as 50, but the battery can make up for that.

### Bug 3: with a long `lag`, a brief overload is hurried after it has ended
**Input.** The chain is the battery and the generator, with a `handover` of 10 minutes on the generator and a `lag` of 20 s. A load of 1,000 lasts 8 s, and is then 0.

**The right answer.** The generator stays at 200, as it does with no `lag`. README.md says that an overload has to last ten response times, that a briefer one is handed over at the usual pace, and that a kick that only hurries the measurement isn't one. What it says of a `lag` only makes an overload start later.

**What it did.** At 12.2 s, over 4 s after the load had gone, it sent the generator from 200 to 400. The measurement went 100 too high, and was over 5 off until 292 s. The generator wasn't sent back to 200 until 1,102 s. A load of 700 for 9 s gets three steps in the same way.

### For the owner to decide
These go on from the list above. Nothing rules them out, but they could hurt a user.

7. **A long `lag` stretches a handover far beyond its `handover` time.** With the battery, the smooth generator, a `lag` of 10 minutes and a load of 90, the battery is back in its band after 61 minutes, against 30 s with no `lag`. README.md only says that a `lag` delays an overload.
8. **A long handover in the middle lets the last actuator push the quickest to its limit.** Take the battery, the engine with a `handover` of 10 minutes, and the smooth generator, under a steady load of 350. The generator relieves the engine faster than the engine backs off, so the battery is at -100 from 131 s to 710 s. The measurement is right, but the battery has no room for a fall in the load.
9. **Changes of setpoint are taken for noise.** Beside the battery and the smooth generator, the setpoint was 300 for 1 s in every 4, for two minutes, and then 0. With clean readings and no load, the measurement was 22 high 2 s after the last cycle, and took a minute to come within 1. A `Meter` with an `error` of 0 cures it, but README.md only advises that for a load that pulses, and NOTES.md says that clean readings get no trim. The few swings that were tried within the range of the battery left next to nothing.
10. **A report that's rounded past the last step is refused.** With a range of 0 to 0.3 and steps of 0.1, a report of `3.0 * 0.1` fails, though it's within a millionth of a step. TICKET.md can be read either way.
