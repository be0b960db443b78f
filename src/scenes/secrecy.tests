// What someone who hasn't got a token can learn of one, by guessing or by reading the log.
import fake_net
import json
import server/scenarios { checkpoint, wait, write_bytes }
import ./helpers { closings, connect_raw, receive, send, send_last, token, with_broker }

with scenarios

// Sends a line on a new connection from this address, and returns the start of the reply.
fn send_from(address: Str, text: Str) -> Text {
  fake_net.at(address)
  socket = connect_raw(text)
  var reply = List<u8>()
  _ = Net.read(socket, edit reply, 1000)
  reply.utf8_lossy()
}

test "anyone who keeps guessing is told to try later, which doesn't lock the gateway out" {
  address = each("8.8.8.8", "10.0.0.7", "172.16.0.7", "169.254.0.7", "127.0.0.1", "fd00::7", "::1")
  with_broker(_ => {
    _ = send("ann", "subscribe depth 1000 1000\n")
    for _ in 0..30 {
      expect send_from(address, "gateway guess 9000\n") == "error bad-token\n"
    }

    since = checkpoint()
    expect send_from(address, "gateway guess 9000\n") == "error try-later\n"
    expect closings(since) == [`closed 127.0.0.1 try-later "[hidden]"`]
    expect receive("ann") == ""

    wait(2s)
    expect send_from(address, "gateway guess 9000\n") == "error bad-token\n"
    expect send_from(address, "gateway guess 9000\n") == "error try-later\n"
    expect send_from(address, "gateway {token} 2000\n") == "plan 2000 depth=1000\n"
  })
}

test "someone on board who has used up their guesses doesn't use up anyone else's" {
  with_broker(_ => {
    for guess in 6470..6500 { _ = send_from("192.168.1.20", "gateway {guess} 9000\n") }
    expect send_from("192.168.1.20", "gateway 6500 9000\n") == "error try-later\n"
    expect send_from("192.168.1.2", "gateway 6500 2000\n") == "error bad-token\n"
    expect send_from("192.168.1.2", "gateway {token} 2000\n") == "plan 2000\n"
  })
}

test "what others are sent is the same whatever the token is, and however near their guess" {
  secret = each(token, "the-token-of-another-ship")
  with_broker(tokens: "ship:{secret}", _ => {
    since = checkpoint()
    _ = send("link", "gateway {secret} 2000\n")
    expect send("ann", "subscribe depth 1000 1000\n") == "ok\nactive depth 1000\n"
    for guess in [token[..31], token[1..], token + "0", token.upper_ascii(), "ship"] {
      expect send_last("eve {guess}", "gateway {guess} 9000\n") == "error bad-token\n"
    }

    // Nor does a sign-in that goes wrong give it away, or disturb the link.
    expect send_last("typo", "gateway {secret}\n") == "error bad-line\n"
    expect send_last("slip", "gateway {secret} lots\n") == "error bad-capacity\n"
    expect receive("ann") == ""
    expect since.places_reached(secret) == []
  })
}

test "a refused sign-in is hidden, whether its token is right or wrong" {
  (line, code) = each(
    ("gateway {token} 1180.5", "bad-capacity"),
    ("gateway {token[1..]} 1200", "bad-token"),
    ("gateway guess 1200", "bad-token"),
    ("gateway 1200 {token}", "bad-token"),
    ("gateway {token}", "bad-line"),
    ("gatway {token} 1200", "bad-line"),
  )
  with_broker(_ => {
    since = checkpoint()
    _ = send_last("link", line + "\n")
    expect closings(since) == ["closed 127.0.0.1 {code} \"[hidden]\""]
  })
}

test "no token is quoted, whoever sends it and whenever" {
  spare = "Zq7k-w2Hx9-mT4:bV"
  first_line = each("list\n", "gateway {token} 1200\n")
  with_broker(tokens: "ship:{token},spare:{spare}", _ => {
    _ = send("client", first_line)
    since = checkpoint()
    expect send_last("client", "sign in as {each(token, spare)}\n") == "error bad-line\n"
    expect closings(since) == [`closed 127.0.0.1 bad-line "[hidden]"`]
  })
}

// Sends each line to a broker with this token, on a connection of its own, and returns the replies
// and the log's `closed` lines.
fn answers_to(secret: Str, lines: [List<u8>]) -> (List<Text>, List<Text>) {
  var replies = List<Text>(), logged = List<Text>()
  with_broker(tokens: json.object().put(secret, "ship").finish(), _ => {
    since = checkpoint()
    for i, line in lines {
      replies.push(write_bytes("client {i}", line + ['\n'], 1s).bytes().utf8_lossy())
    }

    logged = closings(since)
  })

  (replies, logged)
}

const token_with_known_start = "shinkai6500-9f3c71be04d8a25e6b90c4f7138ad5e2"
const unrelated_token = "Zq7-Wm2_Kx9+Vj4="

test "the log doesn't show which guess at a token's next digit is right" {
  known = token_with_known_start[each(0..=12)..12]
  guesses = ["{known}9", "{known}8"].flat_map(guess => [
    concat([guess]),
    concat([guess, List.filled(100, u8(0))]),
  ])
  (replies, logged) = answers_to(token_with_known_start, guesses)
  expect replies == List.filled(4, Text("error bad-line\n")) and logged.size == 4
  expect answers_to(unrelated_token, guesses) == (replies, logged)
}

test "no piece of a token that's split by tabs or a space is logged" {
  (pieces, before, gap, after) = each(
    (["9f3c71be", "04d8a25e", "6b90c4f7", "138ad5e2"][..], "gatway ", "\t", " 1200"),
    (["Zq7-Wm2_", `"x9+Vj4=`][..], "gatway ", " ", " 1200"),
    (["Zq7-Wm2_", "Kx9+Vj4="][..], "gateway ", " ", ""),
  )
  (_, logged) = answers_to(pieces.join(""), [concat([before, pieces.join(gap), after])])
  expect logged.size == 1
  for piece in pieces { expect not logged[0].contains(piece[1..]) }
}

table Gap | text: Str {
  nothing | ""
  space   | " "
  tab     | "\t"
  dash    | "-"
  zero    | "\0"
}

table Lead | text: Str {
  nothing  | ""
  sign_in  | "gateway "
  typo     | "gatway "
  command  | "subscribe depth "
  later    | "list\n"
}

type Offset = Int where 0 <= it <= 43
type Stretches = List<(Offset, Offset, Gap)> where it.size <= 3

test "the replies and the log are the same whether or not a wrong guess is near a token" (
  lead: Lead,
  stretches: Stretches,
  has_capacity: Bool,
) {
  parts = stretches.map(((a, b, gap)) => token_with_known_start[min(a, b)..=max(a, b)] + gap.text)
  line = lead.text + parts.join("") + if has_capacity { " 1200" } else { "" }
  if line.words().has(token_with_known_start) and lead is :sign_in { return }  // It's not wrong.
  expect answers_to(token_with_known_start, [concat([line])])
    == answers_to(unrelated_token, [concat([line])])
}

type PieceSize = Int where 4 <= it <= 32

test "however a random token is split, and whatever is around it, none of it is logged" (
  lead: Lead,
  size: PieceSize,
  gap: Gap,
  has_capacity: Bool,
) {
  secret = each("9f3c71be04d8a25e6b90c4f7138ad5e2", "31415926abcdefab2e718281", unrelated_token)
  pieces = secret.bytes.chunks(size).map(piece => piece.utf8_lossy())
  line = lead.text + pieces.join(gap.text) + if has_capacity { " 1200" } else { "" }
  (_, logged) = answers_to(secret, [concat([line])])
  for at in 0..=secret.size - 4 { expect not logged.join("\n").contains(secret[at..at + 4]) }
}
