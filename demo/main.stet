// A soil sensor reports every hour, and two gateways hear it. The application opens a valve when
// the soil is dry, and the coordinator speeds the sensor up once it has heard enough of it.

import coordinator { Coordinator, Downlink, Frame, Reception, Tuning }

const probe = 0x2601_0001

fn main() {
  var server = Coordinator()
  barn = server.add_gateway()
  tower = server.add_gateway()
  server.add_sensor(probe)

  var tuning = Tuning {}
  for hour in 0..18 {
    ended_at = Moment.from_seconds(1_800_000_000) + hour * 1h
    moisture = u8(40 - hour)
    frame = Frame { sensor: probe, counter: u32(hour), payload: [moisture], tuning }

    // A rejected copy is routine, since gateways hear the neighbors' sensors too.
    from_barn = Reception { gateway: barn, ended_at, snr: -9.0 }
    from_tower = Reception { gateway: tower, ended_at, snr: -4.5 }
    for reception in [from_barn, from_tower] {
      server.hear(frame, reception, now: ended_at + 30ms) catch e { Log.line("ignored: {e}") }
    }

    // A real server would sleep until `next_due`, or until another copy came in.
    while server.next_due() is some(now) and server.next_uplink(now) is some(uplink) {
      var message = ""
      if uplink.report is some([percent]) {
        Console.print("hour {hour}: {percent}% at {uplink.tuning.rate}")
        if percent <= 23 { message = "open valve" }
      }

      reply = server.reply(uplink, now, message) catch e {
        Log.line("no reply: {e}")
        continue
      }

      downlink = reply else continue
      Console.print(describe(downlink, ended_at))
      tuning = downlink.contents.tuning else tuning
    }
  }
}

fn describe(downlink: Downlink, ended_at: Moment) -> Text {
  what = if downlink.contents.tuning is some(tuning) {
    "use {tuning.rate}"
  } else {
    downlink.contents.message.utf8_lossy()
  }

  when = "{downlink.start - ended_at} later, for {downlink.end - downlink.start}"
  "  gateway {downlink.gateway} sends \"{what}\" {when}"
}
