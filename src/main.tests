// Starting and stopping the broker. The other scenes are in scenes/, with a file for each subject.
import server/scenarios { checkpoint }
import ./scenes/helpers { connect_gateway, send, with_broker }

with scenarios

test "a shutdown doesn't wait for idle clients" {
  with_broker(broker => {
    _ = connect_gateway(2000)
    _ = send("ann", "subscribe depth 1000 1000\n")
    since = checkpoint()
    broker.signal(:term)
    expect broker.wait_for_exit(1s) == 0
    expect checkpoint().at - since.at < 1000
    expect since.was_logged("every subscription has ended")
  })
}
