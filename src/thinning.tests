fn request(desired: Interval, slowest: Interval) -> Request {
  Request { measurement: 0, desired, slowest, importance: :normal }
}

fn Thinner.offer_at(edit self, wish: Request, taken: Timestamp) -> Bool {
  @offer(wish, 1000, taken, Frozen.of("{taken}"))
}

// Which of these readings are passed on, when the plan has one every second.
fn passed(wish: Request, readings: [Timestamp]) -> List<Timestamp> {
  var kept = List<Timestamp>(), thinner = Thinner()
  for taken in readings {
    if thinner.offer_at(wish, taken) { kept.push(taken) }
  }

  kept
}

expect delivery_interval(request(3000, 9000), 1000) == 3000
expect delivery_interval(request(2999, 9000), 1000) == 2000
expect delivery_interval(request(500, 9000), 1000) == 1000

test "every third reading is passed on, even if they're a little early or late" {
  expect passed(request(3000, 9000), [0, 1000, 2000, 3000, 4000, 5000, 6000]) == [0, 3000, 6000]
  expect passed(request(3000, 9000), [0, 990, 2040, 2950, 4000, 5010, 6020]) == [0, 2950, 6020]
}

test "a reading is passed on early if the next would be too late" {
  expect passed(request(3000, 3000), [0, 1040, 2040, 3040]) == [0, 2040]
}

test "after lost readings, the next to arrive is passed on" {
  expect passed(request(3000, 9000), [0, 1000, 4000, 5000, 7000]) == [0, 4000, 7000]
}

test "a repeat of the last reading is dropped" {
  expect passed(request(1000, 1000), [0, 0, 1000, 1000]) == [0, 1000]
}

test "a timestamp far in the future doesn't silence a subscription" {
  expect passed(request(2000, 9000), [0, 1 << 56, 2000, 3000, 4000]) == [0, 1 << 56, 2000, 4000]
}

// The reading at 0 has been sent, and the one at 4000 is being held.
fn holding(wish: Request) -> Thinner {
  var thinner = Thinner()
  expect thinner.offer_at(wish, 0)
  expect not thinner.offer_at(wish, 3000) and not thinner.offer_at(wish, 4000)
  thinner
}

test "the latest held reading is released once, if the next would be too late, and counts as sent" {
  wish = request(5000, 6000)
  var thinner = holding(wish)
  expect not thinner.must_release(wish, 2000) and thinner.must_release(wish, 2001)
  expect thinner.release(wish.measurement).value == "4000"
  expect not thinner.must_release(wish, 6000)
  expect not thinner.offer_at(wish, 8000) and thinner.offer_at(wish, 9000)
}

test "a suspension drops a held reading but keeps its time, and unsubscribing forgets both" {
  wish = request(5000, 6000)
  var thinner = holding(wish)
  thinner.suspend(wish.measurement)
  expect not thinner.must_release(wish, 6000)
  expect thinner.offer_at(wish, 3000) and not thinner.offer_at(wish, 4000)

  thinner.forget(wish.measurement)
  expect not thinner.must_release(wish, 6000) and thinner.offer_at(wish, 4000)
}
