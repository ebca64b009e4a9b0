# Reviews

## 2027-01-08, at 9903a7e
Two bugs were found, through callers that aren't committed. Unless a case says otherwise, it has the default settings and allowance, sensor 7 is added with no last counter, and its report N ends at hour N, at SF12 and full power. Copies are heard as they end, at 0 dB, and the reply is asked for 200 ms later.

### What was tried
- Sensors that restart, servers that restart, clocks that are wrong or set back, pins on fading sensors, unpinning, and the gaps that README.md and NOTES.md name.
- The highest counter, reports 63 and 64 behind it, ratios of -32 and 32 dB, times thousands of years away, and settings and allowances that are zero or huge. The package never panicked.
- 100,000 sensors, a third of them pinned, with 800,000 queued messages and 2 million reports. That ran with 1 and 400 gateways, up to 30 copies of a report, addresses 32,768 apart, and all sensors speaking at once. Each run took 2 to 7 s. The reports and outcomes added up, and no reply missed a window, overlapped another, broke an allowance or told a pinned sensor another tuning.
- README.md's three programs, which print what it says.

### Bug 1: a restarted sensor's report is delivered twice, if that counter was missed before
**Input.** Report 0 is lost on the air, and reports 1 to 3 are heard. The sensor loses power, and at hour 4 sends a new report 0, which gateways 0 and 1 both hear. The caller does as README.md says: on `:counter_went_back` it calls `restart_sensor` with that copy's time, and hears the copy again.

**Right answer.** The report is delivered once, as it is when the old report 0 wasn't lost. SPEC.md says "Each report reaches the application once, however many gateways heard it", and so does rule 1 in NOTES.md.

**What it did.** The first copy was `:new_report`. The second was `:counter_went_back`, `restart_sensor` returned true, and it was then `:new_report` too. `next_uplink` returned two uplinks with counter 0, each with the payload.

It also shows in these ways:
- With one gateway, let the new report 0 ask for an acknowledgment. It's delivered, but the reply is refused with `:not_listening`, though the sensor is listening and the gateway is idle. The sensor's repeat, 5 s later, is delivered again.
- Let the sensor be first heard at counter 40, and then restart and report hourly through one gateway. Its reports 0 to 39 get no reply, and nothing tells the caller of the restart. A message that was queued with a day to go expired, never sent.
- 1,000 sensors reported hourly for 30 days through two gateways, restarting after 1% of their reports. With no reports lost on the air, none came twice. With 5% lost, 182 did.

### Bug 2: a sensor that's unpinned from a soft pin is never sped up
**Input.** The sensor does as it's told. It's heard at 0 dB at full power, and 2 dB lower for each step of softness. Pin it to SF12 with softness 7, which report 15 is told. Unpin it before report 20, and go on to report 999.

**Right answer.** It's brought to SF7. The same sensor, never pinned, is told SF7 with softness 1 on the same readings. README.md, as reviewed, says "With no pin, the advice is the fastest rate that a full history allows", whatever pins it had before. NOTES.md says that a sensor with no pin "is sped up first, and made softer only at the fastest rate".

**What it did.** It was told no tuning in 980 reports, and stayed at SF12 with softness 7. Each acknowledgment took 991 ms of the gateway's allowance, where 41 ms would do.

### For the owner to decide
These aren't counted as bugs, but each was seen and could hurt a user.
- **A pin that waits for the margin leaves a fading sensor untuned.** This is the open question in NOTES.md. Pinned to SF7, a sensor heard at SF8 and -10 dB is told nothing in 100 reports. Unpinned, it's told SF10 at once. Even SF12 with softness 1, which carries much farther than SF7, waits 16 reports for a sensor at SF7 and -7 dB. `pin_tuning` returns true either way.
- **Queued messages can spend the whole allowance.** Queue "open valve" for 27 sensors at one gateway, and let each report. 24 are sent, and another sensor's acknowledgments then get `:no_room` for the rest of the hour. Rule 9 only protects the acknowledgment in the same reply.
- **A new report can be acknowledged and dropped as a repeat.** A sensor sends "dry" as report 0, restarts, and sends "dry" as report 0 a month later. That's `:repeat`, and isn't delivered. For a sensor that was just added with 0 as its last counter, the same happens whatever the payload.
- **A slow report from after a restart can be lost.** If the new report 1 comes in first and the sensor is restarted with its time, the new report 0, from 10 s earlier, is `:too_old`.
- **A gateway whose clock is 720 ms or more behind loses the first window,** though clocks may differ by up to a second. An acknowledgment at SF7 then takes 991 ms, and a 52-byte message isn't sent.
- **Restoring "the last counter that you stored" can deliver a report twice.** Report 5 is delivered, and then the overtaken report 4. The server restarts with 4, and a repeat of 5 is delivered again. It has to be the highest counter, as the comment on `add_sensor` says, and this review corrects README.md.

NOTES.md records these as decided. They behave as it says, at these costs:
- After one reply while the clocks are a day ahead, that gateway gives `:no_room` for a day, while `airtime_left` says 35 s.
- A server restart let one gateway be booked for 71 s in an hour, against an allowance of 36 s.
- With two gateways' clocks 1.2 s apart, each within a second of the caller's, every report is answered twice, and the sensor is sped up after 8.
- For a sensor that's removed and added back with no counter, an old slow copy is delivered again, confirms a new message, and gets the next real report rejected.
- A 52-byte message for a sensor that's pinned to SF12 is taken and never sent, and "close", queued behind it, expires too.
- If a gateway's clock is 900 ms ahead and its copy takes 900 ms to come in, the reply is booked in a window that has closed.
- A sensor that's heard on one report in ten is sped up to SF7 with softness 3.
- Two gateways that heard the same two sensors are booked for the same moment, channel and rate.
