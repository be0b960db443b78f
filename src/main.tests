// Starting and stopping the broker. The other scenes are in scenes/, with a file for each subject.
import server/scenarios { checkpoint, run_command }
import ./scenes/helpers { connect_gateway, send, usual_options, with_broker }

with scenarios

test "a second broker on the same port says that it's in use, and leaves the first alone" {
  with_broker(_ => {
    _ = connect_gateway(1200)
    second = run_command(usual_options)
    expect (second.exit_code, second.stdout) == (1, "")
    expect second.stderr.contains("the address is already in use")
    expect send("ann", "link\n") == "link 1200 1200 0\n"
  })
}

test "a shutdown doesn't wait for idle clients" {
  with_broker(broker => {
    _ = connect_gateway(2000)
    _ = send("ann", "subscribe depth 1000 1000\n")
    since = checkpoint()
    broker.signal(:term)
    expect broker.wait_for_exit(1s) == 0
    expect checkpoint().at - since.at < 1000
    expect since.was_logged("every subscription has ended")
  })
}
