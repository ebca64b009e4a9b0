// Simulates a field under audit, and prints what happened. The arguments are optional.

import coordinator { Rate }
import ./field { Plan }

const usage = "usage: simulation [SENSORS GATEWAYS_PER_SIDE HOURS], with 2 or more to a side"

fn main() -> u8 {
  plan = read_plan() else {
    Log.line(usage)
    return 2
  }

  tally = field.run(plan)
  gateways = plan.gateways_per_side * plan.gateways_per_side
  Console.print("{plan.sensors} sensors, {gateways} gateways, {plan.hours} hours: no rule broken")
  Console.print("reports: {tally.reports_made} made, {tally.reports_delivered} delivered")
  Console.print("copies: {tally.copies} heard, {tally.missed_while_deaf} missed while transmitting")
  Console.print(
    "replies: {tally.first_window} in the first window, {tally.second_window} in the second, {tally.refused} refused"
  )
  Console.print("busiest gateway: {tally.busiest_hour} in an hour")
  rates = Rate.all.map(rate => "{tally.rates[Int(rate)]} at {rate}")
  Console.print("sensors: {rates.join(", ")}")
  0
}

fn read_plan() -> Plan? {
  args = Env.args()
  if args.is_empty() {
    return Plan { sensors: 100_000, gateways_per_side: 20, hours: 48 }
  }

  [sensors, side, hours] = args.map(arg => u32.of(try arg.to_int())) else return none
  gateways_per_side = try side
  if gateways_per_side < 2 { return none }
  Plan { sensors: try sensors, gateways_per_side, hours: try hours }
}
