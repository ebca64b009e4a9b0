# Notes

## Open questions
There are none.

## What must always hold
1. Each report reaches the application once, however many gateways heard it and however often the sensor repeated it. README.md gives the limits around a sensor's restart. While the clocks agree to within a second and aren't set back, one transmission never delivers its report twice, even if the sensor is restarted whenever its counter goes back. That ends when the sensor is removed, which forgets its restarts.
2. A reply begins while its sensor is listening, and a transmission gets at most one reply.
3. No gateway transmits for longer than its allowance, in any stretch of time as long as its period.
4. No gateway is asked to send two replies at once.
5. A sensor is told to speak faster or more softly only if each of its last 16 readings leaves the required margin there. The one exception is a pin that's no faster than the sensor was heard and carries at least as far, where each step slower gains 2.5 dB, and each step softer costs 2 dB. Any other pin waits for the margin.
6. While a sensor is pinned, it's never told any tuning but the pinned one, even if its pin is waiting and its signal fades.
7. A sensor takes one small record, however much it reports.
8. Every queued message ends in exactly one outcome, and is never sent after that.
9. A message is called confirmed only if a new report, later than a sending of that very message, carried the flag. "Later" goes by the counter, but once a restarted sensor's first report is taken, no report that ended before that one confirms a message. That too ends when the sensor is removed.
10. A sensor's messages go out in the order queued, and never cost it an acknowledgment that it would otherwise get in that reply.

## Other rules
**Reports**
- A sensor's latest transmission is the one that ended last of those that were taken, overtaken or not. If the clock has been set back to a second or more before it, the next higher counter takes its place.
- The newest counter, a second or more after the latest transmission, is a repeat if a 32-bit checksum of its payload matches. So a higher counter that ended earlier is still delivered and merged, but its repeats are duplicates until then.
- A restored sensor isn't taken to repeat its last counter until a second after the latest transmission of any removed sensor. Until then, a copy of that report is a duplicate.
- If copies disagree, even just in the flag, the first one stands, and a later one is a duplicate once the first has left or been overtaken. A repeat's flag may differ from that of the transmission before it.
- An overtaken report is delivered with its first copy only.
- The first report that's taken after a restart counts as the one that showed it, whatever time `restart_sensor` was given.

**Replies and tuning**
- Airtime is charged when it's booked, and comes back a period after the transmission ends, in the order of booking.
- A message that's passed directly to `reply` isn't kept if it's refused.
- A reading is corrected to full power, by the softness that its frame gives, and rounded down to half a decibel.
- A sensor that has lost more than half of the margin is made louder or slower even on a short history.
- A tuning, pinned or automatic, is sent again after each report until the sensor uses it.

**Queued messages**
- A queued message's number costs no bytes in the reply.
- Even an overtaken report can confirm a message. The next message can go in the reply to the report that confirmed the one before it.
- A message that has been sent can be sent again in reply to a repeat. Restarting its sensor changes neither that nor its times sent.
- A message whose time is up is finished, wherever it stands in the queue, and whether or not its outcome has been collected. Queueing, cancelling, collecting, replying and taking a new report each notice that first, and setting the clock back afterward doesn't undo it.
- Outcomes come in the order that the messages ended, and those that ran out of time together come in the order queued.
