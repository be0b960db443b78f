// A replaced gateway's connection usually closes before it reads another line, so these call the
// broker as one that had just read it would.
const depth = 0

test "a replaced gateway can't state the capacity, supply a reading or take the link down" {
  var broker = Broker { schedule: Frozen.of(Schedule(catalog.parse("depth 100"), 1000)) }
  var tx = Tx.for_test()
  ann = broker.join()
  request = Request { measurement: depth, desired: 1000, slowest: 1000, importance: :normal }
  broker.subscribe(edit tx, ann, request)
  first = broker.connect_gateway(edit tx, 2000)
  second = broker.connect_gateway(edit tx, 3000)
  _ = broker.take_news(ann)

  reading = Reading { measurement: depth, taken: 0, value: "1" }
  expect broker.set_capacity(edit tx, first, 0) fails :replaced
  expect broker.fan_out(edit tx, first, reading) fails :replaced
  expect broker.take_plan(first) fails :replaced
  broker.disconnect_gateway(edit tx, first)
  expect not broker.has_news_for(ann)

  expect broker.take_plan(second) == "plan 3000 depth=1000\n"
  broker.fan_out(edit tx, second, reading)
  expect broker.take_news(ann) == ("reading depth 0 1\n", false)
}
