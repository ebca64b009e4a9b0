# coordinator
A network server for long-range field sensors, as a Stet package. It merges the copies of a report that several gateways heard, chooses the gateway and the moment for each reply, and tells sensors when to speak faster or more softly. The radio is LoRa, with LoRaWAN's timing.

It does no input or output and reads no clock. You pass it frames that you've decoded and authenticated, along with the time, and you send the replies that it books.

## Using it
Add it with `stet add PATH/TO/THIS/FOLDER farm/coordinator`. This is a whole program:

```stet
import farm/coordinator { Coordinator, Frame, Reception }

fn main() {
  var server = Coordinator()
  barn = server.add_gateway()
  tower = server.add_gateway()
  server.add_sensor(7)

  // Two gateways hear the same report.
  ended_at = Clock.now()
  frame = Frame { sensor: 7, counter: 0, payload: "dry".bytes, wants_ack: true }
  for gateway in [barn, tower] {
    reception = Reception { gateway, ended_at, snr: if gateway == barn { -9.0 } else { -4.5 } }
    server.hear(frame, reception, now: ended_at) catch e { Log.line("ignored: {e}") }
  }

  // A real server would sleep until `next_due`, or until another copy came in.
  while server.next_due() is some(now) and server.next_uplink(now) is some(uplink) {
    if uplink.report is some(payload) { Console.print("{uplink.sensor}: {payload.utf8_lossy()}") }
    reply = server.reply(uplink, now, "open valve") catch e {
      Log.line("no reply: {e}")
      continue
    }

    if reply is some(downlink) {
      Console.print("gateway {downlink.gateway} replies {downlink.start - ended_at} later")
    }
  }
}
```
It prints `7: dry`, and then `gateway 1 replies 1s later`.

| Call | What it does |
|-|-|
| `Coordinator(settings)` | `Settings` has the time to wait for copies (200 ms), the time to reach a gateway (100 ms), a window's length (20 ms), the margin (5 dB) and the silence that ends a history (7 days). |
| `add_gateway(allowance)` | Returns the gateway's number. The default allowance is 36 s in any hour. |
| `add_sensor(address, last_counter)`, `remove_sensor(address)` | Only sensors that were added are heard. If a sensor's counter starts again, remove it and add it back. |
| `hear(frame, reception, now)` | Takes one gateway's copy. It fails with a `Rejection`, such as `:unknown_sensor`. |
| `next_uplink(now)`, `next_due()` | Return the next merged uplink, and when it's due. Its `report` is none if the sensor is only repeating itself. |
| `reply(uplink, now, message)` | Books an acknowledgment, a message and a new tuning, as needed. Call it for every uplink, even with no message, or sensors are never acknowledged or tuned. It fails with a `Refusal`, such as `:no_room`. |
| `airtime_left(gateway, now)` | What's left of a gateway's allowance. |

A sensor listens 1 s after it transmits, at its own rate, and again after 2 s, at the slowest rate. A gateway is deaf while it transmits, so a reply goes in the quick first window if any gateway that heard the sensor has room, and the strongest of those sends it.

The state is in memory. After a restart, give `add_sensor` the last counter that you stored, so that no report comes twice. Allowances start full, so hold back replies for one period if they must hold across the restart.

## Programs to try
Build each with `stet build FOLDER/main.stet -o tmp/NAME`, and run tmp/NAME.

- **demo/** follows one sensor as it's sped up and then told to open a valve.
- **simulation/** runs 100,000 sensors and 400 gateways for two days, with fading, deaf gateways, slow copies and lost replies, and audits the run. It takes about 15 s. Of 4.8 million reports, 99.96% reach a gateway, and 61% of the sensors end at the fastest rate.
- **bench/** times the package alone. With 100,000 sensors, a report with three copies and its reply took 150 to 350 ns on a noisy machine. The sensors took about 9 MB.

## What's proved
- **A report is never delivered twice,** whatever calls are made, unless its sensor is removed. Its first valid copy is taken if it's fewer than 64 reports behind, and it stays queued until it's delivered. That it comes out on time, with its own payload, is only tested.
- **A reply begins inside one of the sensor's two windows,** as timed by the reception in the uplink of the gateway that sends it, and leaves that gateway its lead time.
- **No gateway is booked for more than its allowance** in any stretch as long as its period, or for two replies at once. The formula for a frame's airtime is only tested, against published values.
- **A sensor is told to speak faster or more softly only if all 16 readings in its history leave the margin there.** Which transmissions go into that history is only tested.
- **The package panics in only two places:** when it's given another coordinator's uplink that names a gateway it lacks, and after 2^56 uplinks.

Also only tested: that a reply is sent whenever there's room, the choice of gateway and rate, that a transmission is answered once, and that a weakening sensor is slowed down. simulation/audit.stet checks the rules on generated traffic and on the simulated field, and shares no code with the package. Nothing has been tried on real radios.
