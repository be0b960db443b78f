// The line that's logged when a connection is closed with an error.
import addr { Addr }
import system
import ./protocol { Refusal }

pub fn log(address: Addr?, refusal: Refusal) {
  Log.line(system.unquoted_line(describe(address, refusal)))
}

fn describe(address: Addr?, refusal: Refusal) -> Text {
  who = address.map(known => "{known}") else "unknown"
  "closed {who} {refusal.code()}"
}
