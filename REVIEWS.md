# Reviews

## 2027-01-08, of commit 59382a9
One bug was found. The cases below use the battery, the engine, the generator and the process of TICKET.md's cases, with a response of 1 s and a clean reading every 0.1 s, unless they say otherwise.

### What was tried
All of it went through the public calls, from a caller that isn't committed.
- 4,000 random chains of two to five, through changes of load, outages, reports and giving back. All that had a load that they could hold settled. So did 1,500 with very long handovers, and 1,000 with a noisy meter and one actuator in manual.
- 1,500 chains against twins whose effects and loads were negated, or scaled by up to 2^40 either way. They got the same commands.
- Reports that make up part of a shortfall. 500 with a shortfall within the range of those in automatic were right, and larger ones gave the bug below.
- Meters that round or repeat their readings, readings up to 10 minutes apart, slow ramps of load, and reports that jitter. Nothing was wrong.
- Chains of 1,000 to 100,000. An update took from 0.1 ms to 16 ms, about in proportion.
- Gaps that README.md and NOTES.md name. Those that could hurt are listed last.

### Bug: a report that makes up part of a large shortfall sends a flat-out actuator the wrong way
**Input.** The chain is a stepped engine and the generator. The engine has a range of 0 to 200, a speed of 10, a resting point of 100, a band of 50 to 150, steps of 50 and a rest of 90 s, and has been still for 1,000 s. The generator is in manual at 200 from the start, and the load is 800. At 300 s the engine is flat out at 200, and the measurement is -700. The generator is then raised to 800 by hand, and `set_manual(1, 800.0)` reports that.

**The right answer.** The engine stays at 200, and the measurement goes to -100. The whole 600 goes toward the shortfall, and NOTES.md says that a report is offset "except as far as it makes up for a load that the chain was too limited to answer". The engine does stay at 200 if the same move isn't reported.

**What it did.** At the next reading, which is -100, it sent the engine from 200 to 0. The measurement fell to -300, and the engine wasn't sent back for 110 s. It does the same with a `lag` of 2 s.

It was seen only where the shortfall and the report were both larger than the whole range of the actuators in automatic, as they can well be when the large one is in manual. Smooth actuators do it too, more briefly:
- The battery and the generator, with a `lag` of 1 s. The generator is in manual at 200, the load is 700, and at 100 s it's reported at 700. The battery should stay at 100. It's at 0 after 0.5 s, while the measurement is -421.
- README.md's two valves, with a response and a `lag` of 2 s, read every 0.5 s. The large one is in manual at 20, and the flow is 40 short with the small one fully open. The large one is reported at 50, which leaves the flow 10 short. The small one closes from 100 to 43.

### For the owner to decide
README.md or NOTES.md allows each of these, but they could hurt a user.
1. **A load of one second can cost over 11 minutes of error.** With just the battery and the generator, a load of 700 that lasts 1 s sends the generator from 200 to 900. That order can't be called back, so the measurement goes up to 600 too high, and is high for 694 s. Should a brief load get so many steps at once, or an order be allowed to stop at the next step?
2. **A stepped command can jump far beyond its speed.** In that case it moves by 700 at one reading, with a speed of 2, since the generator had been still for 1,000 s. SPEC.md says that every command respects its speed. This is only safe if the actuator ramps by itself.
3. **A program that restarts while an actuator is between steps answers a move that didn't happen.** The start has to be on a step, so a generator that has long been at 225 is described as starting at 200, and then reported at 225. The chain offsets the 25, and the measurement dips by 20. If the battery has steps of 10 and a rest of 30 s, it stays 20 low through that rest. README.md doesn't mention this case.
4. **One wild reading moves a stepped quickest actuator.** With the generator alone, a single reading of -9,999 sends it to 300. The measurement is up to 100 high for 189 s.
5. **A step doesn't wait for a resting engine.** With steps of 50 and a rest of 120 s on the engine, a speed of 5 on the generator and a load of 400, the measurement goes 150 too high.
6. **Without a `Meter`, outages and pulses leave errors.** Beside the battery and a smooth generator, two outages of two minutes in a handover caused a dip of 82, against 4 with a `longest_gap`. Two minutes of pulses of 300 left the measurement about 5 off, against 0.4 with an `error` of 0.5.
