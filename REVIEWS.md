# Reviews
Bugs 1 to 4 have since been fixed, and a pin that's no faster and carries as far no longer waits. Bug 5 is open.

## 2027-01-08, at 9903a7e
Two bugs were found, through callers that aren't committed. Unless a case says otherwise, it has the default settings and allowance, sensor 7 is added with no last counter, and its report N ends at hour N, at SF12 and full power. Copies are heard as they end, at 0 dB, and the reply is asked for 200 ms later.

### What was tried
- Sensors that restart, servers that restart, clocks that are wrong or set back, pins on fading sensors, unpinning, and the gaps that README.md and NOTES.md name.
- The highest counter, reports 63 and 64 behind it, ratios of -32 and 32 dB, times thousands of years away, and settings and allowances that are zero or huge. The package never panicked.
- 100,000 sensors, a third of them pinned, with 800,000 queued messages and 2 million reports. That ran with 1 and 400 gateways, up to 30 copies of a report, addresses 32,768 apart, and all sensors speaking at once. Each run took 2 to 7 s. The reports and outcomes added up, and no reply missed a window, overlapped another, broke an allowance or told a pinned sensor another tuning.
- README.md's three programs, which print what it says.

### Bug 1: a restarted sensor's report is delivered twice, if that counter was missed before
**Input.** Report 0 is lost on the air, and reports 1 to 3 are heard. The sensor loses power, and at hour 4 sends a new report 0, which gateways 0 and 1 both hear. The caller does as README.md says: on `:counter_went_back` it calls `restart_sensor` with that copy's time, and hears the copy again.

**Right answer.** The report is delivered once, as it is when the old report 0 wasn't lost. SPEC.md says "Each report reaches the application once, however many gateways heard it", and so does rule 1 in NOTES.md.

**What it did.** The first copy was `:new_report`. The second was `:counter_went_back`, `restart_sensor` returned true, and it was then `:new_report` too. `next_uplink` returned two uplinks with counter 0, each with the payload.

It also shows in these ways:
- With one gateway, let the new report 0 ask for an acknowledgment. It's delivered, but the reply is refused with `:not_listening`, though the sensor is listening and the gateway is idle. The sensor's repeat, 5 s later, is delivered again.
- Let the sensor be first heard at counter 40, and then restart and report hourly through one gateway. Its reports 0 to 39 get no reply, and nothing tells the caller of the restart. A message that was queued with a day to go expired, never sent.
- 1,000 sensors reported hourly for 30 days through two gateways, restarting after 1% of their reports. With no reports lost on the air, none came twice. With 5% lost, 182 did.

### Bug 2: a sensor that's unpinned from a soft pin is never sped up
**Input.** The sensor does as it's told. It's heard at 0 dB at full power, and 2 dB lower for each step of softness. Pin it to SF12 with softness 7, which report 15 is told. Unpin it before report 20, and go on to report 999.

**Right answer.** It's brought to SF7. The same sensor, never pinned, is told SF7 with softness 1 on the same readings. README.md, as reviewed, says "With no pin, the advice is the fastest rate that a full history allows", whatever pins it had before. NOTES.md says that a sensor with no pin "is sped up first, and made softer only at the fastest rate".

**What it did.** It was told no tuning in 980 reports, and stayed at SF12 with softness 7. Each acknowledgment took 991 ms of the gateway's allowance, where 41 ms would do.

### For the owner to decide
These aren't counted as bugs, but each was seen and could hurt a user.
- **A pin that waits for the margin leaves a fading sensor untuned.** This is the open question in NOTES.md. Pinned to SF7, a sensor heard at SF8 and -10 dB is told nothing in 100 reports. Unpinned, it's told SF10 at once. Even SF12 with softness 1, which carries much farther than SF7, waits 16 reports for a sensor at SF7 and -7 dB. `pin_tuning` returns true either way.
- **Queued messages can spend the whole allowance.** Queue "open valve" for 27 sensors at one gateway, and let each report. 24 are sent, and another sensor's acknowledgments then get `:no_room` for the rest of the hour. Rule 9 only protects the acknowledgment in the same reply.
- **A new report can be acknowledged and dropped as a repeat.** A sensor sends "dry" as report 0, restarts, and sends "dry" as report 0 a month later. That's `:repeat`, and isn't delivered. For a sensor that was just added with 0 as its last counter, the same happens whatever the payload.
- **A slow report from after a restart can be lost.** If the new report 1 comes in first and the sensor is restarted with its time, the new report 0, from 10 s earlier, is `:too_old`.
- **A gateway whose clock is 720 ms or more behind loses the first window,** though clocks may differ by up to a second. An acknowledgment at SF7 then takes 991 ms, and a 52-byte message isn't sent.
- **Restoring "the last counter that you stored" can deliver a report twice.** Report 5 is delivered, and then the overtaken report 4. The server restarts with 4, and a repeat of 5 is delivered again. It has to be the highest counter, as the comment on `add_sensor` says, and this review corrects README.md.

NOTES.md records these as decided. They behave as it says, at these costs:
- After one reply while the clocks are a day ahead, that gateway gives `:no_room` for a day, while `airtime_left` says 35 s.
- A server restart let one gateway be booked for 71 s in an hour, against an allowance of 36 s.
- With two gateways' clocks 1.2 s apart, each within a second of the caller's, every report is answered twice, and the sensor is sped up after 8.
- For a sensor that's removed and added back with no counter, an old slow copy is delivered again, confirms a new message, and gets the next real report rejected.
- A 52-byte message for a sensor that's pinned to SF12 is taken and never sent, and "close", queued behind it, expires too.
- If a gateway's clock is 900 ms ahead and its copy takes 900 ms to come in, the reply is booked in a window that has closed.
- A sensor that's heard on one report in ten is sped up to SF7 with softness 3.
- Two gateways that heard the same two sensors are booked for the same moment, channel and rate.

## 2027-01-08, a second review, at 774ede6
Three more bugs were found, through callers that aren't committed. The code hasn't changed, so bugs 1 and 2 are still open, and the numbers go on from them. The cases are set up as above, but at SF7. On `:counter_went_back`, the caller calls `restart_sensor` with that copy's time and hears it again, as README.md says.

### What was tried
- Restarts that come quickly, that slow copies straddle, or that follow a change of the clocks. Also replayed frames, a gateway that passes on a backlog, one whose clock is far behind, copies that disagree, and a deadline of forever.
- 300,000 random runs of one sensor's 40 reports, with queued messages, lost and slow copies, and clocks 998 ms apart, compared with what the sensor really sent and received. The caller worked around bug 1. In the 100,000 without restarts, no report came twice or was dropped as a duplicate, and no message was wrongly confirmed. With restarts, all three happened, though a wrong confirmation only did if the sensor spoke again within 2.1 s.
- Adding the package to another project with `stet add`, where it gave the same answers. The demo, the simulation and both benchmarks give the results and times that README.md says. The simulation also passed its audit with no sensors, with 100,000 on four gateways, and over 5,000 hours.
- Adding and removing 3 million sensors with a message each, which took 1 s, and 800,000 messages with one deadline, which ended in order in 0.2 s. Nothing panicked.

### Bug 3: after a quick restart, an old report confirms a message that never arrived
**Input.** Gateway 1's clock is 600 ms ahead, which is allowed, and its copies take 2 s to come in. Gateway 0 hears reports 0 to 4.
1. At hour 3.5, queue "open" with hour 4.5 as its deadline, and "shut" with hour 24. Report 4 gets "open".
2. Report 5 has the flag, for "open", and only gateway 1 hears it.
3. The sensor loses power, and its new report 0 ends 1.5 s after report 5. Gateway 0 passes that on at once, and `restart_sensor` returns true. The reply carries "shut", and is lost on the air.
4. Gateway 1's copy of report 5 comes in.

**Right answer.** That copy is `:too_old`, and "shut" is sent again, as happens if gateway 1's clock is exact. NOTES.md says "Once a sensor is restarted, copies from before are rejected as too old". Its rule 8 only lets a report that's later than a sending confirm it.

**What it did.** The copy was `:new_report`, and "shut" ended as `:confirmed`, by a report that ended 2.5 s before "shut" was due on the air. So the application is told that an open valve is shut. The sensor's new reports 1 to 4 then had their acknowledgments refused with `:not_listening`. With exact clocks, the same happens if the two reports end 900 ms apart. README.md's proved rule about restarts stops short of this case.

It also shows in these ways, with no messages:
- Let gateway 1 pass on the new report 0 too, at 3.5 s past hour 5. It's `:counter_went_back`, `restart_sensor` returns true again, and the report is delivered twice. No counter was missed, as one is in bug 1.
- Or let gateway 1 pass on reports 0 to 5 at once. Gateway 0's copy of the new report 0 is then `:duplicate`, and is neither delivered nor rejected.

### Bug 4: a restarted sensor's report is delivered twice, if an old report comes in between its copies
**Input.** The clocks are exact. Reports 0, 1 and 2 end at 0, 10 and 20 s. The sensor restarts, and its new reports 0 and 1 end at 30 and 40 s. Each has its own payload. The old 1 and the new 0 are lost on the air. Gateway 0 passes on the old 0 and the new 1 at once. Gateway 1 passes on the old 2 at 50 s, and the new 1 at 51 s.

**Right answer.** The new report 1 is delivered once, by SPEC.md and rule 1.

**What it did.** The first three copies were `:new_report`. The last was `:counter_went_back`, `restart_sensor` returned true, and the new report 1 was delivered again.

This is close to bug 1, and much rarer, but here the report's counter was the highest so far when it was first taken. With bug 1 worked around, and no quick restarts, a report still came twice in 14 of 100,000 random runs.

### Bug 5 (minor): after the clock is set back, a waiting outcome isn't due
**Input.** At hour 10, queue a message with hour 48 as its deadline. Set the clock back to hour 9, and call `next_uplink` with that time. Remove the sensor, and ask for `next_outcome_due`.

**Right answer.** Hour 9 or earlier. README.md says that it's "a time that has come if one is waiting".

**What it did.** It gave hour 10, though `collect_outcomes` at hour 9 returned the outcome. A quiet server that sleeps until then learns of the cancellation an hour late.

### For the owner to decide
These aren't counted as bugs, but each was seen and could hurt a user.
- **A restart that isn't noticed loses reports without a warning,** since the counter alone says which report a frame is.
  - Reports 0 to 9 are delivered, and the sensor restarts while its gateway's link is down. Another gateway hears the new report 10, and then the first passes on its backlog. The new reports 0 to 9 are all dropped as duplicates, though their payloads and times are new.
  - Reports 0 to 19 are taken while the clocks are a day ahead. The clocks are corrected, and the sensor restarts before its next report. Its new reports 0 to 19 are dropped as duplicates, and `restart_sensor` returns false. A restored sensor loses them too, if any other sensor was heard while the clocks were ahead and then removed.
- **Anyone who records a sensor's latest frame can silence a gateway.** README.md says that a replayed frame is rejected, but the latest one is taken as a repeat. One at SF12 that asks for an acknowledgment, replayed every 5 s, spent the hour's allowance in under 3 minutes, and another sensor got `:no_room`. It also used up all three sendings of a queued message, and filled the history, so that one real transmission got the sensor told SF7.
- **One gateway with a slow clock can stop a sensor's messages.** Its clock is 1.2 s behind, and its copies come in 20 ms before a good gateway's. A queued message expired after 24 reports, never sent, with no rejection. With that clock 30 days behind, the sensor was never tuned either. NOTES.md's decision on such clocks names neither cost.
- **Restoring "the highest counter that you stored" is wrong for a sensor that has restarted.** One reached 500, restarted, and is now at 10. Restored with 500, its repeat of report 10 is `:counter_went_back`, and is delivered again. It has to be the highest since the sensor's latest restart.
- **A gateway whose copies come 250 ms after another's is never used.** Of 50 sensors at SF12 that asked for an acknowledgment, 14 got none, while the slower gateway, 25 dB stronger, had its whole allowance.
- **Weak reports that are overtaken don't hold a sensor back.** Every other report was heard at -19 dB and delivered late, and the rest at 5 dB. The sensor was told SF7 with softness 3, where the weak half can't be heard.
- **A weak first copy that names the wrong channel decides the reply.** Two copies on the right channel, 17 dB stronger, were rejected. The acknowledgment was booked on the wrong one.
- **A backlog loses all but its last 64 counters** if another gateway has heard a newer report. Of 101 reports, 37 were lost, as `:too_old`.
- **A sensor that restarts while the clocks are a day ahead is shut out** once they're corrected. Its next 23 hourly reports were lost, as `:too_old`.
- **`airtime_left` slows as a period's replies add up.** Asking before each of a day's 2.4 million reports took 0.6 s with the default allowance, 19 s with 864 s a day, and 54 s with 8,640 s a day. Without asking, each run took under 0.2 s.
