// An audit that passed everything would make the other tests worthless.

import coordinator { Coordinator, Snr }

fn heard_by_gateway_0(allowance: Allowance = Allowance {}) -> Audit {
  var audit = Audit(Settings {}, [Station { allowance }, Station {}], sensors: 2)
  for sensor in 0..2 {
    frame = Frame { sensor: u32(sensor), counter: 0, payload: [] }
    audit.note_copy(
      frame,
      Reception { gateway: 0, ended_at: Moment.epoch(), snr: 9.0 },
      Moment.epoch(),
      :new_report,
    )
  }

  audit
}

fn ack(sensor: u32, start_ms: Int, tuning: Tuning? = none) -> Downlink {
  start = Moment.from_ms(start_ms)
  end = start + if tuning is none { 991_232us } else { 1_155_072us }
  contents = Contents { is_ack: true, message: [], tuning }
  Downlink { sensor, gateway: 0, window: :first, channel: 0, rate: :sf12, start, end, contents }
}

fn broken_rule(downlinks: [Downlink], allowance: Allowance = Allowance {}) -> Text {
  var audit = heard_by_gateway_0(allowance)
  for edit log in audit.sensors { log.reports.fill(:delivered) }
  {
    for downlink in downlinks { audit.note_downlink(downlink, Moment.epoch()) }
    _ = audit.finish()
  } catch e {
    return e.rule
  }

  "none"
}

test "it notices each kind of bad reply" {
  expect broken_rule([ack(0, 1019)]) == "none"
  expect broken_rule([ack(0, each(999, 1020))]) == "a reply begins inside a window"
  expect broken_rule([ack(0, 1000), ack(0, 1000)]) == "a transmission is answered only once"
  expect broken_rule([ack(0, 1000), ack(1, 1019)]) == "a gateway sends one reply at a time"
  expect broken_rule([ack(0, 1000)], Allowance { airtime: 991ms })
    == "a gateway keeps to its allowance"
  expect broken_rule([ack(0, 1000, Tuning { rate: :sf11 })])
    == "a sensor is sped up only with the margin"
}

test "it notices a pinned sensor that's told another tuning" {
  var audit = heard_by_gateway_0()
  audit.note_pin(0, Tuning { rate: :sf11 })
  expect audit.note_downlink(ack(0, 1000, Tuning {}), Moment.epoch()) fails Violation {
    rule: "a pinned sensor is told no other tuning",
  }
}

test "it notices a report that never came out" {
  expect heard_by_gateway_0().finish() fails Violation { rule: "every report is delivered" }
}

test "it times a window by the true clock, and not by another gateway's" {
  var audit = Audit(Settings {}, [Station {}, Station { clock_error: 500ms }], sensors: 1)
  frame = Frame { sensor: 0, counter: 0, payload: [] }
  audit.note_copy(
    frame,
    Reception { gateway: 0, ended_at: Moment.epoch(), snr: 9.0 },
    Moment.epoch(),
    :new_report,
  )
  audit.note_copy(
    frame,
    Reception { gateway: 1, ended_at: Moment.from_ms(500), snr: 9.0 },
    Moment.epoch(),
    :merged,
  )
  if each(false, true) {
    expect audit.note_downlink(Downlink { ..ack(0, 1500), gateway: 1 }, Moment.epoch()) succeeds
  } else {
    expect audit.note_downlink(
      Downlink { ..ack(0, 1000), gateway: 1 },
      Moment.epoch(),
    ) fails Violation { rule: "a reply begins inside a window" }
  }
}

test "it remembers a transmission when its sensor is removed and restored" {
  var audit = heard_by_gateway_0()
  audit.note_removal(0, Moment.epoch())
  audit.note_return(0, last_counter: 0)
  expect audit.note_downlink(ack(0, 1000), Moment.epoch()) fails Violation {
    rule: "a sensor that was removed isn't answered",
  }

  frame = Frame { sensor: 0, counter: 0, payload: [] }
  expect audit.note_copy(
    frame,
    Reception { gateway: 1, ended_at: Moment.epoch(), snr: 9.0 },
    Moment.epoch(),
    :repeat,
  ) fails Violation { rule: "a slow copy isn't taken for a repeat" }
  expect audit.note_copy(
    frame,
    Reception { gateway: 1, ended_at: Moment.from_ms(2000), snr: 9.0 },
    Moment.from_ms(2000),
    :duplicate,
  ) fails Violation { rule: "a new transmission isn't taken for a duplicate" }
}

// Gateways 0 and 1 hear a sensor that asks for an acknowledgment, and gateway 0 hears it better.
fn verdict(reply: Downlink?, allowance: Allowance = Allowance {}) -> Text {
  var audit = Audit(Settings {}, [Station { allowance }, Station { allowance }], sensors: 1)
  var server = Coordinator()
  server.add_sensor(0)
  frame = Frame { sensor: 0, counter: 0, payload: [], wants_ack: true }
  for snr in [Snr(9.0), 3.0] {
    reception = Reception { gateway: server.add_gateway(), ended_at: Moment.epoch(), snr }
    audit.note_copy(frame, reception, Moment.epoch(), server.hear(frame, reception, Moment.epoch()))
  }

  now = Moment.from_ms(200)
  uplink = server.next_uplink(now) else panic("the uplink is due")
  audit.note_uplink(uplink)
  audit.note_reply(uplink, now, [], reply) catch e { return e.rule }
  "none"
}

test "it notices a reply that's missing, or isn't the one that's owed" {
  expect verdict(ack(0, 1000)) == "none"
  expect verdict(none) == "a reply goes out whenever there's room"
  expect verdict(none, Allowance { airtime: 991ms }) == "none"
  expect verdict(ack(0, 1000, Tuning {})) == "a reply carries just what's due"

  second = Downlink { ..ack(0, 2000), window: :second, channel: none }
  expect verdict(each(ack(0, 1001), Downlink { ..ack(0, 1000), gateway: 1 }, second))
    == "a reply takes the first window, strongest gateway and earliest moment"
}
