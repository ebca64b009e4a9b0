# Notes

## Decided
The owner has confirmed each of these answers.
- **Which radio?** It's taken to be LoRa, with LoRaWAN's class A timing and frame sizes for the 868 MHz band.
- **Who reads the bytes?** The package takes frames that are already decoded and authenticated, since SPEC.md gives no wire format or keys.
- **What does "inside a listening window" mean?** A reply begins inside one. A sensor that catches the start stays awake for the rest.
- **What margin is required, and how recent is the history?** 5 dB on every one of the last 16 transmissions that were heard in order, and not just on the best of them. The margin is a setting.
- **What's the allowance?** One for each gateway, over a sliding period, shared by both windows.
- **Does anything survive a restart?** No. The state is in memory, and that includes pins, queued messages and their numbers.
- **What if a gateway's clock runs ahead?** It's taken to be ahead by as much as its copy seems to end after the first one came in. The first copy's own delay hides the rest, so the caller has to add that delay to the lead time. The default lead time stays at 100 ms.
- **What does removing a sensor forget?** Its counters, its history, its pin and when it was restarted. Added back with the highest counter that was taken from it, it's the same sensor. With a lower one or none, it's a new sensor, and a slow copy from the old one is delivered again, after which lower counters are rejected. So `restart_sensor` is the call for a counter that starts again.
- **Should missed reports hold a sensor back?** They don't. One that's heard strongly on one report in ten is sped up after 16 of those. Emptying the history at a gap in the counters would stop that, but a gateway's deaf moments would then delay tuning too.
- **What if two gateways' clocks are a second or more apart?** That isn't noticed. A report still comes once, but the second copy can pass for a repeat, so it's answered twice, and a sensor can be sped up after 8 transmissions. Checking each gateway's clock would need its time as an input.
- **Should a restored sensor's overtaken reports be delivered?** They aren't, since one stored counter can't say which earlier ones are missing. The application would have to store all 64.
- **Should a gateway answer just after the clocks are set back?** It doesn't, for as long as the step, since it can't tell how much of its allowance is really spent. A clock that never steps avoids this.
- **Can two gateways' replies drown each other out?** That isn't modeled. Two that heard the same sensor may be booked for the same moment, channel and rate.
- **Is a removed sensor's overdue message expired or cancelled?** `remove_sensor` isn't given the time, so it's cancelled unless an earlier call had shown that its time was up. Collecting the outcomes just before the removal settles it.
- **Can an old sensor's slow report confirm a new sensor's message?** Yes, if the sensor was removed and added back with a lower counter or none, since "later" goes by the counter alone. That's the same slow copy that's delivered again, and `restart_sensor` keeps it out. Going by the time too would lose real confirmations when clocks are set back.
- **Should a message that doesn't fit be given up early?** It isn't. One that's too long for its sensor's rate holds up those behind it until it expires or is cancelled.
- **May a pin be told without the margin?** Only if it's no faster than the sensor was heard, and carries at least as far. Any other waits, since a sensor that no gateway hears can't be told to come back. Meanwhile rule 10 keeps out every other tuning, even if the signal fades.

## What must always hold
1. Each report reaches the application once, however many gateways heard it and however often the sensor repeated it. README.md gives the limits around a sensor's restart.
2. A reply begins while its sensor is listening, and a transmission gets at most one reply.
3. No gateway transmits for longer than its allowance, in any stretch of time as long as its period.
4. No gateway is asked to send two replies at once.
5. A sensor is told to speak faster or more softly only if its recent signal history leaves the required margin there. The one exception is a pin that's no faster than the sensor was heard and carries at least as far, where each step slower gains 2.5 dB, and each step softer costs 2 dB.
6. A sensor takes one small record, however much it reports.
7. Every queued message ends in exactly one outcome, and is never sent after that.
8. A message is called confirmed only if a new report, later than a sending of that very message, carried the flag.
9. A sensor's messages go out in the order queued, and never cost it an acknowledgment that it would otherwise get in that reply.
10. While a sensor is pinned, it's never told any tuning but the pinned one.
11. With nothing pinned, every answer is what it would be if there were no such thing as a pin.
12. Once a restarted sensor's first report is taken, no report that ended before that one confirms a message, until the sensor is removed.
13. While the clocks agree to within a second and aren't set back, one transmission never delivers its report twice, even if the sensor is restarted whenever its counter goes back. That ends when the sensor is removed, which forgets its restarts.

## Other rules
- A sensor's counter alone says which report a frame is. A report that's 64 or more behind the newest is rejected, since it can't be told from a duplicate.
- Gateways' clocks have to agree with the caller's, and with each other's, to within a second. A copy that's a second or more ahead is rejected. The same counter, a second or more later, is a repeat.
- A sensor's latest transmission is the one that ended last of those that were taken, overtaken or not. A higher counter that ended earlier is still delivered and merged, but its repeats are duplicates until a second after that latest one. If the clock has been set back to a second or more before it, the next higher counter takes its place.
- A copy with a counter below the newest, that ended a second or more after the sensor's latest transmission, is rejected as a counter that went back, whether or not that counter was ever heard.
- A repeat has to carry the same payload, going by a 32-bit checksum, or it's rejected as a counter that went back. The first one from a sensor that was added with a last counter is taken on trust.
- If copies disagree, the first one stands. A later one is rejected while the first is still waiting, and is a duplicate once that has left or been overtaken.
- A sensor that's added with a last counter isn't taken to repeat that report until a second after the latest transmission of any removed sensor. Until then, a copy of it is a duplicate, and a lower counter doesn't count as going back, even once the sensor has been heard again.
- Once a sensor is restarted, copies from before are rejected as too old, even if they were never delivered. They're known by their time, so if the clocks are set back to before a restart, that sensor has to be removed and restored.
- The first report that's taken after a restart counts as the one that showed it, whatever time `restart_sensor` was given. From then on, a copy of any other report is too old if it ended less than a second after that one. If the sensor spoke again within two seconds of its last old transmission, that stretches to at most two.
- A report that was overtaken by a later one is delivered with its first copy only. It gets no reply, and stays out of the signal history.
- A reading is the best ratio among the copies that were merged, corrected to full power and rounded down to half a decibel. Each frame says how softly it was sent. A repeat adds a reading, and a report that nobody heard adds none.
- If a sensor has no pin, and its full history leaves the margin at full power at a faster rate than it was heard, it's told the fastest such rate, even if that makes it louder. It's told full power, except at SF7, where it's made as soft as the history allows.
- Otherwise, a sensor with no pin is made softer only at SF7. Once any reading has lost more than half of the margin, it's made louder and then slower, even on a short history.
- A sensor can be pinned to any rate and softness, and pinning again replaces the pin. Restarting it keeps the pin. Pinning an unknown sensor, or unpinning one that has no pin, changes nothing.
- A pinned sensor that's heard at another tuning is told its pin, if rule 5 allows. One that's heard at its pin is told no tuning, whatever its signal. The pin that counts is the one in force when `reply` is called.
- Pinning and unpinning lose no readings, and those taken meanwhile count, so automatic tuning resumes with the first reply after unpinning.
- A tuning, pinned or automatic, is sent again after each report until the sensor uses it. It's left out if the acknowledgment or the message would otherwise lose its window. A reply that only tunes leaves a quarter of the gateway's allowance unspent.
- A message holds 51 bytes at the three slowest rates and in the second window, 115 at SF9, and 222 above that. One that's passed directly to `reply` isn't kept if it's refused, asks for no confirmation, and keeps the queued one out of that reply.
- Airtime is charged when it's booked, and comes back a period after the transmission ends, in the order of booking.
- If the caller's clock is set back, waiting reports are released at once. One that then seems to end a second or more ahead gets no reply. A gateway takes no booking before the latest time at which `reply` tried it.
- A queued message has 1 to 222 bytes, a deadline that hasn't come, and a number that's never used again. A sensor has at most eight unfinished ones.
- Only a sensor's oldest unfinished message is sent: first in reply to a new report, and then to repeats too. It's sent three times at most, and never in a reply that's asked for at or after its deadline.
- It's booked as if it had been passed directly, and its number costs no bytes. If that would be refused, the reply is what it would be with no message, and the queue waits.
- A frame's flag says that the sensor has received a message asking for confirmation since its previous report. Copies that differ in it conflict, but a repeat may differ from the transmission before it.
- When `hear` takes a new report with the flag, even an overtaken one, it confirms the oldest unfinished message, if that was first sent in reply to a lower counter. The next message can go in the reply to that report.
- A message that was never sent expires at its deadline, wherever it stands in the queue.
- A message is unconfirmed once it has been sent three times, or was sent and its deadline has come, and `hear` then takes a new report that isn't overtaken and doesn't confirm it. Failing that, a sent message is unconfirmed 24 hours after its deadline.
- Removing a sensor cancels its messages. Restarting it keeps them and their times sent, but only sendings after the restart can be confirmed. The first of those may answer a repeat, if the message was sent before.
- A message whose time is up is finished, whether or not its outcome has been collected. Queueing, cancelling, collecting, replying and taking a new report each notice that first, and setting the clock back afterward doesn't undo it.
- Outcomes come in the order that the messages ended, and those that ran out of time together come in the order queued.
