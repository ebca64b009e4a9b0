import coordinator { Rate }

test "a field is tuned within two days, and nearly every report gets through" {
  set_time_limit(120s)
  tally = run(Plan { sensors: 300, gateways_per_side: 2, hours: 48 })
  expect tally.copies > 2 * tally.reports_delivered
  expect 100 * tally.reports_delivered >= 99 * tally.reports_made
  expect tally.rates[Int(Rate.sf7)] > 150 and tally.rates[Int(Rate.sf12)] < 10
}

test "an overloaded field uses up the allowance, and still breaks no rule" {
  set_time_limit(120s)
  tally = run(Plan { sensors: 6000, gateways_per_side: 2, hours: 3 })
  expect 35s < tally.busiest_hour <= 36s
  expect tally.refused > 0 and tally.missed_while_deaf > 0
}
