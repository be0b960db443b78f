import ./catalog

fn empty_plan(budget: BitsPerSecond) -> Plan { Plan(catalog.parse("depth 100\ntemp 100"), budget) }

test "a budget can be spent to the last bit, and no further" {
  var plan = empty_plan(150)
  plan.try_to_meet(0, 1000)
  plan.try_to_meet(1, 1999)
  expect plan.interval(1) is none
  plan.try_to_meet(1, 2000)
  expect plan.interval(0) == 1000
  expect plan.interval(1) == 2000
}

test "a faster interval only costs the difference, and a slower one changes nothing" {
  var plan = empty_plan(100)
  for interval in [2000, 1000, 5000] { plan.try_to_meet(0, interval) }
  expect plan.interval(0) == 1000
}

test "speeding up stops at the interval that was asked for, or at the budget" {
  var plan = empty_plan(300)
  plan.try_to_meet(0, 9000)
  plan.speed_up(0, 500)
  expect plan.interval(0) == 500
  plan.speed_up(0, 1)
  expect plan.interval(0) == 334
}

test "without a budget, even one reading a day is too much" {
  var plan = empty_plan(0)
  plan.try_to_meet(0, 86_400_000)
  expect plan.interval(0) is none
}
