# coordinator
This Stet package is the core of a network server for long-range field sensors, such as soil probes. The sensors report rarely, and listen only at two brief moments afterward. Several gateways may hear each report, but a gateway is deaf while it transmits, and has a limited allowance of airtime.

The package merges the copies of each report, so that your application gets it once, and chooses the gateway and the moment for each reply. It also keeps messages until their sensors confirm them, and tunes each sensor by telling it when to speak faster or more softly. The radio is LoRa, with LoRaWAN's class A timing and frame sizes for the 868 MHz band.

It does no input or output and reads no clock. You pass it frames that you've decoded and authenticated, along with the time, and you send the replies that it books.

## Hearing reports and replying
Add the package with `stet add PATH/TO/THIS/FOLDER farm/coordinator`. Then pass each gateway's copy of a frame to `hear`, take the merged uplinks from `next_uplink`, and call `reply` for each of them. An uplink is one transmission, however many gateways heard it. This is a whole program:

```stet
import farm/coordinator { Coordinator, Frame, Reception }

fn main() {
  var server = Coordinator()
  barn = server.add_gateway()
  tower = server.add_gateway()
  server.add_sensor(7)

  // Two gateways hear the same report.
  ended_at = Clock.now()
  frame = Frame { sensor: 7, counter: 0, payload: "dry".bytes, wants_ack: true }
  for gateway in [barn, tower] {
    reception = Reception { gateway, ended_at, snr: if gateway == barn { -9.0 } else { -4.5 } }
    server.hear(frame, reception, now: ended_at) catch e { Log.line("ignored: {e}") }
  }

  // A real server would sleep until `next_due`, or until another copy came in.
  while server.next_due() is some(now) and server.next_uplink(now) is some(uplink) {
    if uplink.report is some(payload) { Console.print("{uplink.sensor}: {payload.utf8_lossy()}") }
    reply = server.reply(uplink, now, "open valve") catch e {
      Log.line("no reply: {e}")
      continue
    }

    if reply is some(downlink) {
      Console.print("gateway {downlink.gateway} replies {downlink.start - ended_at} later")
    }
  }
}
```
It prints `7: dry`, and then `gateway 1 replies 1s later`.

| Call | What it does |
|-|-|
| `Coordinator(settings)` | Makes a coordinator. The settings are the `merge_time` to wait for copies (200 ms), the `lead_time` to reach a gateway (100 ms), the `window_length` (20 ms), the signal `margin` that tuning leaves (5 dB) and the `max_silence` after which a sensor's signal history starts again (7 days). |
| `add_gateway(allowance)` | Returns the gateway's number. Each gateway has one allowance for both windows, which by default is 36 s in any hour. |
| `add_sensor(address, last_counter)`, `remove_sensor(address)` | Only sensors that were added are heard. Giving a last counter restores a sensor that has reported before. Removing one forgets its counters, its history, its pin and its restarts. |
| `hear(frame, reception, now)` | Takes one gateway's copy. It fails with a `Rejection`, such as `:unknown_sensor`. |
| `next_uplink(now)`, `next_due()` | Return the next merged uplink, and when it's due. Its `report` is none if the sensor is only repeating itself. |
| `reply(uplink, now, message)` | Books an acknowledgment, a message and a new tuning, as needed. Call it for every uplink, even with no message, or sensors are never acknowledged, tuned or sent their queued messages. It fails with a `Refusal`, such as `:no_room`. |
| `airtime_left(gateway, now)` | Returns what's left of a gateway's allowance. It changes nothing, so you can ask about a later time. |

A sensor listens 1 s after it transmits, at its own rate, and again after 2 s, at the slowest rate. A gateway is deaf while it transmits, so a reply goes in the quick first window if any gateway that heard the sensor has room, and the strongest of those sends it.

## Queueing a message
Queue a message once, and you're told how it ended. `reply` sends it, and a later report confirms it.

```stet
import farm/coordinator { Coordinator, Frame, Reception }

fn main() {
  var server = Coordinator()
  gateway = server.add_gateway()
  server.add_sensor(7)
  start = Clock.now()
  _ = server.queue_message(7, "open valve", deadline: start + 24h, now: start)

  // The sensor gets it after report 0, and sets the flag in report 1.
  for counter in 0..2 {
    ended_at = start + counter * 1h
    frame = Frame { sensor: 7, counter: u32(counter), payload: [], confirms: counter == 1 }
    server.hear(frame, Reception { gateway, ended_at, snr: 5.0 }, now: ended_at)
    while server.next_due() is some(now) and server.next_uplink(now) is some(uplink) {
      if server.reply(uplink, now)?.contents.number is some(number) {
        Console.print("sending message {number}")
      }
    }
  }

  // A real server would also wake at `next_outcome_due`.
  for outcome in server.collect_outcomes(start + 2h) {
    Console.print("message {outcome.number} is {outcome.ending}, sent {outcome.times_sent} time")
  }
}
```
It prints `sending message 1`, and then `message 1 is confirmed, sent 1 time`.

**A sensor may get a message twice,** or three times, since a confirmation can be lost or late. So send "open the valve", and not "toggle it". **An unconfirmed message may have arrived,** and so may one that was cancelled after it was sent.

| Call | What it does |
|-|-|
| `queue_message(address, message, deadline, now)` | Returns a number that this coordinator never uses again. It fails with `:unknown_sensor`, `:wrong_size` (it takes 1 to 222 bytes), `:past_deadline` or `:queue_full` (a sensor has at most eight unfinished messages). |
| `cancel_message(number, now)` | Returns false if the number is unknown or has finished. |
| `collect_outcomes(now)` | Returns each outcome once, with its `number`, `sensor`, `times_sent` and `ending`. |
| `next_outcome_due()` | Returns when there will next be an outcome. If one is waiting, that's a time that has come, unless the clock has been set back. Other calls can change it, so ask just before you sleep. |

| Ending | When |
|-|-|
| `:confirmed` | A new report had the flag, and a higher counter than the one that the message first answered. |
| `:expired` | Its deadline came, and it was never sent. |
| `:unconfirmed` | It was sent three times, or was sent and its deadline came, and then a new report that wasn't overtaken didn't confirm it. Or it was sent, and its deadline was 24 hours ago. |
| `:cancelled` | You cancelled it, or removed its sensor. `remove_sensor` isn't given the time, so collect first if overdue messages should be reported as such. |

Only a sensor's oldest unfinished message is sent. If there's no room for it, or it's too long for the sensor's rate, the reply goes without it and the whole queue waits. A message that you pass to `reply` goes in its place, and asks for no confirmation.

When you encode a reply, ask for confirmation if `contents.wants_confirmation()`. When you decode a frame, set `confirms` if the sensor says that it has received such a message since its previous report.

## Pinning a tuning
A tuning is a rate, from the slow SF12 to the fast SF7, and a softness, from 0 at full power to 7. Automatic tuning goes by the last 16 transmissions, so a sensor that fades for part of each day is sped up in its good hours, and then loses reports. Pin it, and it stays as you chose.

```stet
import farm/coordinator { Coordinator, Frame, Reception, Tuning }

fn main() {
  var server = Coordinator()
  gateway = server.add_gateway()
  server.add_sensor(7)
  server.pin_tuning(7, Tuning { rate: :sf12, softness: 0 })

  // The sensor starts at SF7, and does as it's told.
  start = Clock.now()
  var tuning = Tuning { rate: :sf7 }
  for counter in 0..24 {
    ended_at = start + counter * 1h
    frame = Frame { sensor: 7, counter: u32(counter), payload: [], tuning }
    server.hear(frame, Reception { gateway, ended_at, snr: 5.0 }, now: ended_at)
    while server.next_due() is some(now) and server.next_uplink(now) is some(uplink) {
      if server.reply(uplink, now)?.contents.tuning is some(told) {
        Console.print("report {counter} is told {told.rate}")
        tuning = told
      }
    }
  }
}
```
It prints `report 0 is told sf12`, and nothing more, though the signal is strong.

**A pin that's faster than the sensor was heard, or doesn't carry as far, waits for the margin.** It's only sent once the last 16 readings all leave the margin there, since a sensor that can't be heard can't be told to come back. Until then the sensor is told no tuning at all, even if it fades. Any other pin is told at once. Each step slower gains 2.5 dB, and each step softer costs 2 dB, so from SF7 at full power, SF11 needs no history up to softness 5. To see whether a sensor is using its pin, compare it with `uplink.tuning`.

| Call | What it does |
|-|-|
| `pin_tuning(address, tuning)` | Replaces any earlier pin. Returns false if the sensor is unknown. |
| `unpin_tuning(address)` | Automatic tuning resumes with the next reply, and the readings taken meanwhile count. Returns false if there's no pin. |
| `pinned_tuning(address)` | Returns the pin, or none. |

The pin that counts is the one in force when you call `reply`, and a reply that's already booked isn't taken back. A pin travels as any tuning does, so it gives way to an acknowledgment or a message, and on its own it leaves a quarter of the allowance. A sensor that stays at SF10 or slower can't be sent a message of more than 51 bytes.

## When a sensor restarts
A sensor that loses power starts its counter again. `hear` then rejects its copy with `:counter_went_back`. That happens if the copy ended a second or more after the sensor's latest transmission, and has a counter below the newest, or the newest with another payload.

Call `restart_sensor(address, ended_at)` with that copy's time, and pass the copy again before any other. The sensor's counters and history start again, and slow copies of its old reports are kept out. It keeps its pin and its queued messages, but a message has to be sent again before it can be confirmed.

A replay of any report but the newest is rejected in the same way, and so is an old report's slow copy after the server is relaunched. So only restart a sensor if you believe that it lost power.

## When your server is relaunched
The state is in memory, so none of it survives.
- Give `add_sensor` the highest counter that you stored since that sensor last restarted, so that no report comes twice. Earlier ones that are still on their way are then dropped too. To restore a sensor that you removed, give the highest counter that `hear` took, since that report may still be waiting.
- Pin each sensor again as you add it. Queued messages are lost, and their numbers start again from 1.
- Allowances start full, so hold back replies for one period if they must hold across the relaunch.

## Limits
**Clocks.** Gateways' clocks have to agree with yours, and with each other's, to within a second.
- A copy that's a second or more ahead is rejected, but clocks that are a second or more apart aren't noticed. A report still comes once, but its second copy can pass for a repeat, so it's answered twice, and the sensor can be sped up after 8 transmissions.
- A gateway whose clock is 720 ms behind loses the first window, at the default settings. One that's 1.2 s behind can keep a queued message from being sent.
- The coordinator allows for a clock that's ahead by as much as its copy seems to end after the first one came in. The time that the first copy took to come in hides the rest, so if clocks can run ahead, add that time to `lead_time`.
- After your clock is set back, an uplink that then seems to end a second or more ahead gets no reply, and a gateway has no free moment before the latest time at which `reply` tried it.
- After the clock is set back, a waiting outcome's due time can be in the future. `collect_outcomes` still returns it at once.

**Slow and lost copies**
- A gateway whose copies come after the merge time is never used, however well it hears the sensor.
- A backlog loses every report that's 64 or more behind its sensor's newest.
- A report that comes in after one with a higher counter is overtaken. It's delivered, but it gets no reply, even if it was just sent.
- Reports that were missed or overtaken don't hold back a sensor's tuning. One that's heard strongly on one report in ten is sped up after 16 of those.

**Airtime**
- A replay of a sensor's latest frame is a repeat, and can spend a gateway's allowance in minutes.
- Queued messages can spend the whole allowance, so other sensors' acknowledgments are refused.
- A reply holds 51 bytes at the three slowest rates and in the second window, 115 at SF9, and 222 above that. So a message of more than 51 bytes that misses the first window gets `:no_room`, even from an idle gateway.
- Two gateways may be booked for the same moment, channel and rate. Whether they drown each other out isn't modeled.

**Restarts.** Counters and times can't reveal every one.
- A restart goes unnoticed if the first new report that's heard has a higher counter than the old ones, or the newest one's counter and payload. Nor is it shown by a copy that ended before the sensor's latest transmission, or less than a second after, as in a backlog or once the clocks are set back. For a restored sensor, that includes the latest transmission of any sensor that had been removed. A later report still shows the restart, if its counter is below the newest.
- A report can be lost. Until the restart is noticed, a new report whose counter was heard before passes for a duplicate or a repeat, with no rejection. Afterward, any other report is `:too_old` if it ended before the one that showed the restart, or less than a second after, whether it's old or new. If the sensor spoke again within two seconds of its last old transmission, that stretches to at most two.
- A report can come again by a repeat. If it was delivered before the restart was noticed, and an old report has a higher counter, the sensor's repeat of it shows the restart, and is delivered too.
- A message can be wrongly confirmed while the restart is unnoticed. If it was sent in reply to a new report, an old report's slow copy with the flag and a higher counter confirms it, though it may never have arrived.
- If the clocks are set back to before a restart, that sensor's reports are `:too_old` until they catch up, or you remove and restore it.
- Removing a sensor forgets its restarts, and one that's added back with a lower counter or none is a new sensor. Either way, an old report's slow copy can then be delivered again, confirm a new message, and get lower counters rejected.

**Speed**
- `airtime_left` slows as a long period's replies add up.
- Messages that run out of time together hold up the next call, which ends them all, at about 1 µs each.

**Panics**
- The package panics if it's given another coordinator's uplink that names a gateway it lacks, after 2^56 uplinks, and after 2^56 messages.
- Your own code panics if it makes a value outside its type's range, such as an `Snr` of 33 dB, so convert what you decode with `Snr.of` and the like.

## Programs to try
Build each with `stet build FOLDER/main.stet -o tmp/NAME`, and run tmp/NAME.

- **demo/** follows one sensor as it's sped up and then told to open a valve.
- **simulation/** runs 100,000 sensors and 400 gateways for two days, with fading, deaf gateways, slow copies and lost replies, and audits the run. It takes about 15 s. Of 4.8 million reports, 99.96% reach a gateway, and 61% of the sensors end at the fastest rate.
- **bench/** times the package alone. With 100,000 sensors, a report with three copies and its reply took 150 to 430 ns on a noisy machine. The sensors took about 9 MB.
- **bench/messages/** queues eight messages of 222 bytes for each of 100,000 sensors, in about 300 MB. Queueing, cancelling or collecting one took under 1 µs, and a report with its reply and its outcome under 2 µs.

## What's proved
The claims are in coordinator.stet and core/, the terms that the first of those uses are in terms/, and the laws about whole runs of calls are in proved.stet.

They hold for one coordinator, and not across a relaunch of the server. They also know a report by its counter alone, and a transmission by its time. So they don't say that a sensor's restart is noticed, and two copies whose times are a second or more apart can count as two transmissions.

**Reports**
- A sensor stays until you remove it. Each report after the counter that you added it with is taken at its first valid copy, unless it's 64 or more reports behind, a restart keeps it out, or its counter went back.
- A report is never delivered twice, unless you restart its sensor, or remove it and add it back with a lower counter or none.
- Reports come out in the order first heard, each with its first copy's payload. The oldest comes out once it has waited for `merge_time`, or if the clock is set back to before it was heard.
- A repeat is rejected if its payload has changed, going by a checksum. If the sensor hasn't been heard since it was added, any payload passes.
- `next_due` is never more than twice `merge_time` after the newest uplink was heard, even if the clock was set back before that.
- While the latest uplink of a sensor's newest report is waiting, each other gateway's copy that ended within a second of the first is merged if it agrees with the first, and rejected if it doesn't. The strongest gateway is listed first, and of equals, the one that came first. A duplicate or a rejected copy changes nothing.

**Replies**
- A reply begins inside one of the sensor's two windows, by the clock of the gateway that sends it, at the rate and on the channel that the sensor listens to. It leaves `lead_time` to reach the gateway, both by your clock and by how long ago the first copy came in.
- No reply is booked more than 3 s and a window's length ahead, even if your clock is set back.
- An uplink gets at most one reply. A transmission makes at most one uplink, unless between its copies you restart the sensor, or remove it and add it back without its highest counter.
- No gateway is booked for more than its allowance in any stretch as long as its period, or for two replies at once.
- A reply acknowledges just when the sensor asked, carries the message that you passed unchanged, and fits the size limit of its rate.
- An acknowledgment or a message that you pass is only refused if it's too long, if the sensor isn't listening, or if there's no room. A reply that only tunes is put off just for the last two reasons, or to leave a quarter of the allowance.
  - A sensor counts as not listening if its windows can't be reached in time, if the uplink has been answered or overtaken, if it seems to end a second or more ahead, or if the sensor has since been restarted or removed.
  - There's no room if no gateway that heard the sensor has the airtime and a free moment in a window that the reply fits.
- A reply takes the first window with room and the strongest gateway there, and only leaves out a tuning that's due to keep that window.

**Queued messages**
- Whatever calls are made, a queued message is either unfinished, or has exactly one outcome, which is collected once. It's never sent after it has finished. Collecting at or after its deadline, or 24 hours later if it was sent, finds it finished.
- It's confirmed only if a new report carried the flag after that very message was sent in reply to a lower counter, with no restart in between.
- It ends just as the table of endings says, and its outcome gives the times that it was booked. A repeat or a further copy does nothing to it.
- A sensor's messages go out unchanged and in the order queued, three times at most, never in a reply asked for at or after the deadline, and never first in reply to a repeat.
- Apart from that, a sensor's oldest message is only held back if you pass another to `reply`, the sensor isn't listening, it's too long for the sensor's rate, or there's no room. It never gets its own reply refused, or costs that reply its acknowledgment.
- Queueing is refused for just the four reasons that `queue_message` lists, and a number is higher than any before it.
- With no outcome waiting, `next_outcome_due` is the first moment at which a message runs out of time.

**Tuning**
- A sensor is told to speak faster or more softly only if all 16 readings in its history leave the margin there. That goes for a pin too, unless it's no faster and carries at least as far. A reading is the best of the copies that were merged.
- Each transmission adds one reading, unless it was overtaken. Only a merged copy can raise that reading, and nothing else adds one. A silence longer than `max_silence` starts the history again.
- With no pin, the advice is the fastest rate that a full history allows at any power, if that's faster than the sensor was heard. Short of SF7, it's then at full power.
- With no pin, if a reading has lost more than half of the margin, the advice is a tuning that gets the margin back, or else the one that carries the farthest. Apart from being sped up, only then is a sensor made louder or slower, in that order, and by no more than it needs.
- With no pin, a sensor is only made softer at the fastest rate, and then as soft as its history allows.

**Pins**
- Whatever calls are made, a sensor is told no tuning but the last that it was pinned to, until it's unpinned or removed. One that's heard at its pin is told none.
- One that's heard at another tuning is due its pin, unless that's faster or carries less far, and a full history doesn't leave the margin there. It's then only left out or put off as any tuning is, above.
- A sensor is added with no pin, and only pinning, unpinning or removing that very sensor changes its pin. Pinning is refused just for an unknown sensor, and unpinning just for one with no pin, and a refusal changes nothing.
- Pinning and unpinning change no reading, counter, waiting report, message or allowance. A sensor with no pin is due the automatic advice, whatever pins it had before or others have.

**Restarts**
- A valid copy with a counter below the newest is rejected with `:counter_went_back` if it ended a second or more after the sensor's latest transmission, whether or not that counter was heard. For a restored sensor, it also has to be that long after the latest transmission of any sensor that had been removed.
- Once a transmission has been taken, no further copy of it is taken as a new report or rejected with `:counter_went_back`, whatever restarts you make. That needs its copies' times to be within a second of each other, your clock not to be set back, and the sensor not to be removed.
- Once `restart_sensor` has returned true, and until the sensor is removed, a copy is rejected if it ended more than a second before the time that you gave, or less than a second after the latest transmission that had been taken.
- Once a restarted sensor's first report is taken, and until the sensor is removed, no other is taken from a copy that ended before it or less than a second after it. So no such report confirms a message. That restart keeps out no copy that ended two seconds or more after it.

**Panics.** The package panics only in the three cases that are given under Limits.

## What's only tested
- The proofs take a frame's size and airtime as the code works them out. Those formulas are only tested, and the airtime is compared with published values and with the data sheet's formula at every size and rate.
- Tests show that a sensor's record is at most 64 bytes and owns no other memory, that 100,000 sensors take at most 100 bytes each, pinned or not, and that neither traffic nor a message whose outcome was collected leaves anything behind. Those totals leave out spare capacity, such as a queue's or an index's after a burst.
- Tests show that a queued message is booked exactly as one that's passed directly, that outcomes come in order, and that a waiting outcome is due at once while the clock isn't set back.
- Tests with simulated sensors show that a confirmed message really arrived. Those sensors set the flag honestly, lose and delay frames, and restart, and the coordinator is told of every restart.
- Tests show that a further copy doesn't restart a sensor that was removed and restored, and that copies of the report that showed a restart aren't kept out with the others.
- The default settings, the reason that's given for most rejections, and the speed are only tested too.

simulation/audit.stet watches whole runs, and calls none of the package's code. It checks the rules about reports, replies, queued messages, tuning and pins, and works out the reply that's owed at each call, so it notices one that's missing or misplaced. It's run on the simulated field, which queues and pins nothing, and on generated traffic with varied settings, queued messages, pins, gateways that have their own allowances and clocks up to 999 ms apart, and sensors that are removed, restored and replaced. In those runs your clock is never set back. Nothing has been tried on real radios.
