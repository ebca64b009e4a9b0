# coordinator
A network server for long-range field sensors, as a Stet package. It merges the copies of a report that several gateways heard, chooses the gateway and the moment for each reply, keeps messages until their sensors confirm them, and tells sensors when to speak faster or more softly, unless you pin their tuning by hand. The radio is LoRa, with LoRaWAN's timing.

It does no input or output and reads no clock. You pass it frames that you've decoded and authenticated, along with the time, and you send the replies that it books.

## Using it
Add it with `stet add PATH/TO/THIS/FOLDER farm/coordinator`. This is a whole program:

```stet
import farm/coordinator { Coordinator, Frame, Reception }

fn main() {
  var server = Coordinator()
  barn = server.add_gateway()
  tower = server.add_gateway()
  server.add_sensor(7)

  // Two gateways hear the same report.
  ended_at = Clock.now()
  frame = Frame { sensor: 7, counter: 0, payload: "dry".bytes, wants_ack: true }
  for gateway in [barn, tower] {
    reception = Reception { gateway, ended_at, snr: if gateway == barn { -9.0 } else { -4.5 } }
    server.hear(frame, reception, now: ended_at) catch e { Log.line("ignored: {e}") }
  }

  // A real server would sleep until `next_due`, or until another copy came in.
  while server.next_due() is some(now) and server.next_uplink(now) is some(uplink) {
    if uplink.report is some(payload) { Console.print("{uplink.sensor}: {payload.utf8_lossy()}") }
    reply = server.reply(uplink, now, "open valve") catch e {
      Log.line("no reply: {e}")
      continue
    }

    if reply is some(downlink) {
      Console.print("gateway {downlink.gateway} replies {downlink.start - ended_at} later")
    }
  }
}
```
It prints `7: dry`, and then `gateway 1 replies 1s later`.

| Call | What it does |
|-|-|
| `Coordinator(settings)` | `Settings` has the time to wait for copies (200 ms), the time to reach a gateway (100 ms), a window's length (20 ms), the margin (5 dB) and the silence that ends a history (7 days). |
| `add_gateway(allowance)` | Returns the gateway's number. The default allowance is 36 s in any hour. |
| `add_sensor(address, last_counter)`, `remove_sensor(address)` | Only sensors that were added are heard. |
| `restart_sensor(address, ended_at)` | For a sensor whose counter has started again, which `hear` rejects with `:counter_went_back`. Pass that copy's time, and then hear it again. A replay of any report but the newest is rejected in the same way, and so is an old report's slow copy after the server restarts, so only do this if you believe that the sensor restarted. |
| `hear(frame, reception, now)` | Takes one gateway's copy. It fails with a `Rejection`, such as `:unknown_sensor`. |
| `next_uplink(now)`, `next_due()` | Return the next merged uplink, and when it's due. Its `report` is none if the sensor is only repeating itself. |
| `reply(uplink, now, message)` | Books an acknowledgment, a message and a new tuning, as needed. Call it for every uplink, even with no message, or sensors are never acknowledged, tuned or sent their queued messages. It fails with a `Refusal`, such as `:no_room`. |
| `airtime_left(gateway, now)` | What's left of a gateway's allowance. It changes nothing, so you can ask about a later time. |

A sensor listens 1 s after it transmits, at its own rate, and again after 2 s, at the slowest rate. A gateway is deaf while it transmits, so a reply goes in the quick first window if any gateway that heard the sensor has room, and the strongest of those sends it.

The state is in memory. After the server restarts, give `add_sensor` the highest counter that you stored since that sensor last restarted, so that no report comes twice. Earlier ones that are still on their way are then dropped too. Allowances start full, so hold back replies for one period if they must hold across the restart. To restore a sensor that you removed, give the highest counter that `hear` took, since that report may still be waiting.

A gateway's clock may be up to a second ahead of yours. The coordinator allows for as much of that as it can see, but the time that a first copy takes to come in hides the rest. If clocks can run ahead, add that time to `lead_time`.

## When a sensor restarts
`hear` rejects a copy with `:counter_went_back` if it ended a second or more after the sensor's latest transmission, and has a counter below the newest, or the newest with another payload. Call `restart_sensor` with that copy's time, and pass it again before any other. While the clocks agree to within a second and aren't set back, no transmission then delivers its report twice, and no report from before that copy confirms a message.

Counters and times can't reveal every restart, so these limits remain:
- **A restart goes unnoticed** if the first new report that's heard has a higher counter than the old ones, or the newest one's counter and payload. Nor is it shown by a copy that ended before the sensor's latest transmission, or less than a second after, as in a backlog or once the clocks are set back. For a restored sensor, that includes the latest transmission of any sensor that had been removed. A later report still shows the restart, if its counter is below the newest.
- **A report can be lost.** Until the restart is noticed, a new report whose counter was heard before passes for a duplicate or a repeat, with no rejection. Afterward, any other report is `:too_old` if it ended before the one that showed the restart, or less than a second after, whether it's old or new. After a quick restart, that's up to two seconds.
- **A report can come again by a repeat.** If it was delivered before the restart was noticed, and an old report has a higher counter, the sensor's repeat of it shows the restart, and is delivered too.
- **A message can be wrongly confirmed** while the restart is unnoticed. If it was sent in reply to a new report, an old report's slow copy with the flag and a higher counter confirms it, though it may never have arrived.

Removing a sensor forgets its restarts, so an old report's slow copy can be taken again once it's added back.

## Queueing a message
Queue a message once, and you're told how it ended. `reply` sends it, and a later report confirms it.

```stet
import farm/coordinator { Coordinator, Frame, Reception }

fn main() {
  var server = Coordinator()
  gateway = server.add_gateway()
  server.add_sensor(7)
  start = Clock.now()
  _ = server.queue_message(7, "open valve", deadline: start + 24h, now: start)

  // The sensor gets it after report 0, and sets the flag in report 1.
  for counter in 0..2 {
    ended_at = start + counter * 1h
    frame = Frame { sensor: 7, counter: u32(counter), payload: [], confirms: counter == 1 }
    server.hear(frame, Reception { gateway, ended_at, snr: 5.0 }, now: ended_at)
    while server.next_due() is some(now) and server.next_uplink(now) is some(uplink) {
      if server.reply(uplink, now)?.contents.number is some(number) {
        Console.print("sending message {number}")
      }
    }
  }

  // A real server would also wake at `next_outcome_due`.
  for outcome in server.collect_outcomes(start + 2h) {
    Console.print("message {outcome.number} is {outcome.ending}, sent {outcome.times_sent} time")
  }
}
```
It prints `sending message 1`, and then `message 1 is confirmed, sent 1 time`.

**A sensor may get a message twice,** or three times, since a confirmation can be lost or late. So send "open the valve", and not "toggle it". **An unconfirmed message may have arrived,** and so may one that was cancelled after it was sent.

| Call | What it does |
|-|-|
| `queue_message(address, message, deadline, now)` | Returns a number that this coordinator never uses again. It fails with `:unknown_sensor`, `:wrong_size` (it takes 1 to 222 bytes), `:past_deadline` or `:queue_full` (a sensor has at most eight unfinished messages). |
| `cancel_message(number, now)` | Returns false if the number is unknown or has finished. |
| `collect_outcomes(now)` | Returns each outcome once, with its `number`, `sensor`, `times_sent` and `ending`. |
| `next_outcome_due()` | When there will next be an outcome, which is a time that has come if one is waiting. Other calls can change it, so ask just before you sleep. |

| Ending | When |
|-|-|
| `:confirmed` | A new report had the flag, and a higher counter than the one that the message first answered. |
| `:expired` | Its deadline came, and it was never sent. |
| `:unconfirmed` | It was sent three times, or was sent and its deadline came, and then a new report that wasn't overtaken didn't confirm it. Or it was sent, and its deadline was 24 hours ago. |
| `:cancelled` | You cancelled it, or removed its sensor. `remove_sensor` isn't given the time, so collect first if overdue messages should be reported as such. |

Only a sensor's oldest unfinished message is sent. If there's no room for it, or it's too long for the sensor's rate, the reply goes without it and the whole queue waits. A message that you pass to `reply` goes in its place, and asks for no confirmation.

When you encode a reply, ask for confirmation if `contents.wants_confirmation()`. When you decode a frame, set `confirms` if the sensor says that it has received such a message since its previous report. Queued messages are lost when the server restarts, and numbers then start again from 1.

## Pinning a tuning
Automatic tuning goes by the last 16 transmissions, so a sensor that fades for part of each day is sped up in its good hours, and then loses reports. Pin it, and it stays as you chose.

```stet
import farm/coordinator { Coordinator, Frame, Reception, Tuning }

fn main() {
  var server = Coordinator()
  gateway = server.add_gateway()
  server.add_sensor(7)
  server.pin_tuning(7, Tuning { rate: :sf12, softness: 0 })

  // The sensor starts at SF7, and does as it's told.
  start = Clock.now()
  var tuning = Tuning { rate: :sf7 }
  for counter in 0..24 {
    ended_at = start + counter * 1h
    frame = Frame { sensor: 7, counter: u32(counter), payload: [], tuning }
    server.hear(frame, Reception { gateway, ended_at, snr: 5.0 }, now: ended_at)
    while server.next_due() is some(now) and server.next_uplink(now) is some(uplink) {
      if server.reply(uplink, now)?.contents.tuning is some(told) {
        Console.print("report {counter} is told {told.rate}")
        tuning = told
      }
    }
  }
}
```
It prints `report 0 is told sf12`, and nothing more, though the signal is strong.

**A pin that's faster than the sensor was heard, or doesn't carry as far, waits for the margin.** It's only sent once the last 16 readings all leave the margin there, since a sensor that can't be heard can't be told to come back. Until then the sensor is told no tuning at all, even if it fades. Any other pin is told at once. Each step slower gains 2.5 dB, and each step softer costs 2 dB, so from SF7 at full power, SF11 needs no history up to softness 5. To see whether a sensor is using its pin, compare it with `uplink.tuning`.

| Call | What it does |
|-|-|
| `pin_tuning(address, tuning)` | Replaces any earlier pin. Returns false if the sensor is unknown. |
| `unpin_tuning(address)` | Automatic tuning resumes with the next reply, and the readings taken meanwhile count. Returns false if there's no pin. |
| `pinned_tuning(address)` | Returns the pin, or none. |

The pin that counts is the one in force when you call `reply`, and a reply that's already booked isn't taken back. A pin travels as any tuning does, so it gives way to an acknowledgment or a message, and on its own it leaves a quarter of the allowance. A sensor that stays at SF10 or slower can't be sent a message of more than 51 bytes.

Restarting a sensor keeps its pin, and removing it forgets the pin. Pins are lost when the server restarts, so pin each sensor again as you add it.

## Programs to try
Build each with `stet build FOLDER/main.stet -o tmp/NAME`, and run tmp/NAME.

- **demo/** follows one sensor as it's sped up and then told to open a valve.
- **simulation/** runs 100,000 sensors and 400 gateways for two days, with fading, deaf gateways, slow copies and lost replies, and audits the run. It takes about 15 s. Of 4.8 million reports, 99.96% reach a gateway, and 61% of the sensors end at the fastest rate.
- **bench/** times the package alone. With 100,000 sensors, a report with three copies and its reply took 150 to 430 ns on a noisy machine. The sensors took about 9 MB.
- **bench/messages/** queues eight messages of 222 bytes for each of 100,000 sensors, in about 300 MB. Queueing, cancelling or collecting one took under 1 µs, and a report with its reply and its outcome under 2 µs. Messages that run out of time together are all ended by the next call, at about that cost each.

## What's proved
The claims are in coordinator.stet and core/, and the laws about whole runs of calls are in proved.stet.

They hold for one coordinator, and not across a restart of the server. They also know a report by its counter alone, and a transmission by its time. So they don't say that a sensor's restart is noticed, and two copies whose times are a second or more apart can count as two transmissions.

**Reports**
- A sensor stays until you remove it. Each report after the counter that you added it with is taken at its first valid copy, unless it's 64 or more reports behind, a restart keeps it out, or its counter went back.
- A valid copy with a counter below the newest is rejected with `:counter_went_back` if it ended a second or more after the sensor's latest transmission, whether or not that counter was heard. For a restored sensor, it also has to be that long after the latest transmission of any sensor that had been removed.
- A report is never delivered twice, unless you restart its sensor, or remove it and add it back with a lower counter or none.
- Once a transmission has been taken, no further copy of it is taken as a new report or rejected with `:counter_went_back`, whatever restarts you make. That needs its copies' times to be within a second of each other, your clock not to be set back, and the sensor not to be removed.
- Once `restart_sensor` has returned true, and until the sensor is removed, a copy is rejected if it ended more than a second before the time that you gave, or less than a second after the latest transmission that had been taken.
- Once a restarted sensor's first report is taken, and until the sensor is removed, no other is taken from a copy that ended before it or less than a second after it. So no such report confirms a message. That restart keeps out no copy that ended two seconds or more after it.
- Reports come out in the order first heard, each with its first copy's payload. The oldest comes out once it has waited for `merge_time`, or if the clock is set back to before it was heard.
- A repeat is rejected if its payload has changed, going by a checksum. If the sensor hasn't been heard since it was added, any payload passes.
- `next_due` is never more than twice `merge_time` after the newest uplink was heard, even if the clock was set back before that.
- While the latest uplink of a sensor's newest report is waiting, each other gateway's copy that ended within a second of the first is merged if it agrees with the first, and rejected if it doesn't. The strongest gateway is listed first, and of equals, the one that came first. A duplicate or a rejected copy changes nothing.

**Replies**
- A reply begins inside one of the sensor's two windows, by the clock of the gateway that sends it, at the rate and on the channel that the sensor listens to. It leaves `lead_time` to reach the gateway. If that gateway's clock is ahead, it can lose as much of that time as the first copy took to come in.
- No reply is booked more than 3 s and a window's length ahead, even if your clock is set back.
- An uplink gets at most one reply. A transmission makes at most one uplink, unless between its copies you restart the sensor, or remove it and add it back without its highest counter.
- No gateway is booked for more than its allowance in any stretch as long as its period, or for two replies at once.
- A reply acknowledges just when the sensor asked, carries the message that you passed unchanged, and fits the size limit of its rate.
- An acknowledgment or a message that you pass is only refused if it's too long, if the sensor isn't listening, or if there's no room. A reply that only tunes is put off just for the last two reasons, or to leave a quarter of the allowance.
  - A sensor counts as not listening if its windows can't be reached in time, if the uplink has been answered or overtaken, or if the sensor has since been restarted or removed. Any report with a lower counter than the newest counts as overtaken, even if it was just sent.
  - There's no room if no gateway that heard the sensor has the airtime and a free moment in a window that the reply fits. So a message of more than 51 bytes that misses the first window gets `:no_room` even from an idle gateway.
  - If your clock is set back, an uplink that then seems to end a second or more ahead gets no reply, and a gateway has no free moment before the latest time at which `reply` tried it.
- A reply takes the first window with room and the strongest gateway there, and only leaves out a tuning that's due to keep that window.

The proofs take a frame's size and airtime as the code works them out. Those formulas are only tested, and the airtime is compared with published values and with the data sheet's formula at every size and rate.

**Queued messages**
- Whatever calls are made, a queued message is either unfinished, or has exactly one outcome, which is collected once. It's never sent after it has finished. Collecting at or after its deadline, or 24 hours later if it was sent, finds it finished.
- It's confirmed only if a new report carried the flag after that very message was sent in reply to a lower counter, with no restart in between. "Later" goes by the counter, so if you remove a sensor and add it back with a lower one or none, an old report's slow copy can confirm a new message.
- It ends just as the table above says, and its outcome gives the times that it was booked. A repeat or a further copy does nothing to it.
- A sensor's messages go out unchanged and in the order queued, three times at most, never in a reply asked for at or after the deadline, and never first in reply to a repeat.
- Apart from that, a sensor's oldest message is only held back if you pass another to `reply`, the sensor isn't listening, it's too long for the sensor's rate, or there's no room. It never gets its own reply refused, or costs that reply its acknowledgment. It does spend airtime, so later replies can be refused, to any sensor.
- Queueing is refused for just the four reasons above, and a number is higher than any before it.
- With no outcome waiting, `next_outcome_due` is the first moment at which a message runs out of time. That a waiting one is due at once is only tested, and it can be late if the clock was set back (bug 5 in REVIEWS.md).

**Tuning**
- A sensor is told to speak faster or more softly only if all 16 readings in its history leave the margin there. That goes for a pin too, unless it's no faster and carries at least as far. A reading is the best of the copies that were merged, and a report that nobody heard doesn't count against the sensor.
- Each transmission adds one reading, unless it was overtaken. Only a merged copy can raise that reading, and nothing else adds one. A silence longer than `max_silence` starts the history again.
- With no pin, the advice is the fastest rate that a full history allows at any power, if that's faster than the sensor was heard. Short of SF7, it's then at full power.
- With no pin, if a reading has lost more than half of the margin, the advice is a tuning that gets the margin back, or else the one that carries the farthest. Apart from being sped up, only then is a sensor made louder or slower, in that order, and by no more than it needs.
- With no pin, a sensor is only made softer at the fastest rate, and then as soft as its history allows.

**Pins**
- Whatever calls are made, a sensor is told no tuning but the last that it was pinned to, until it's unpinned or removed. One that's heard at its pin is told none.
- One that's heard at another tuning is due its pin, unless that's faster or carries less far, and a full history doesn't leave the margin there. It's then only left out or put off as any tuning is, above.
- A sensor is added with no pin, and only pinning, unpinning or removing that very sensor changes its pin. Pinning is refused just for an unknown sensor, and unpinning just for one with no pin, and a refusal changes nothing.
- Pinning and unpinning change no reading, counter, waiting report, message or allowance. A sensor with no pin is due the automatic advice, whatever pins it had before or others have.

**Panics.** The package panics in only three places: when it's given another coordinator's uplink that names a gateway it lacks, after 2^56 uplinks, and after 2^56 messages. Your own code panics if it makes a value outside its type's range, such as an `Snr` of 33 dB, so convert what you decode with `Snr.of` and the like.

## What's only tested
Besides what's named above:
- A sensor's record is at most 64 bytes and owns no other memory, 100,000 sensors take at most 100 bytes each, pinned or not, and neither traffic nor a message whose outcome was collected leaves anything behind. Those totals leave out spare capacity, such as a queue's or an index's after a burst.
- That a queued message is booked exactly as one that's passed directly, the order of outcomes, and the speed.
- That a further copy doesn't restart a sensor that was removed and restored, and that copies of the report that showed a restart aren't kept out with the others.
- That a confirmed message really arrived, with simulated sensors that set the flag honestly, lose and delay frames, and restart. In those runs, the coordinator is told of every restart.
- The default settings, and the reason that's given for most rejections.

simulation/audit.stet watches whole runs, and calls none of the package's code. It checks the rules about reports, replies, queued messages, tuning and pins, and works out the reply that's owed at each call, so it notices one that's missing or misplaced. It's run on the simulated field, which queues and pins nothing, and on generated traffic with varied settings, queued messages, pins, gateways that have their own allowances and clocks up to 999 ms apart, and sensors that are removed, restored and started again. In those runs your clock is never set back. Nothing has been tried on real radios.
