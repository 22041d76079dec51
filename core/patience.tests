test "patience runs out 2,000 steps after the needed ones, and then 10,000 after it's renewed" {
  var patience = Patience(needed_steps: 4)
  patience.spend(2003)
  expect not patience.has_run_out()
  patience.spend(each(1, 500))
  expect patience.has_run_out()

  patience.renew()
  patience.spend(9999)
  expect not patience.has_run_out()
  patience.spend(1)
  expect patience.has_run_out()
}
