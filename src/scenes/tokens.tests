// Which tokens the broker starts with, and signing in with them.
import json
import server/scenarios { HostProcess, checkpoint }
import ../plan
import ./helpers { connect_gateway, send, send_last, token, with_broker }

with scenarios

fn expect_refused(broker: HostProcess) {
  expect broker.exit_code() == 2
  expect broker.stdout() == ""
  for words in ["GATEWAY_TOKENS", "16 to 4,077 bytes", "printable ASCII", "no spaces"] {
    expect broker.stderr().contains(words)
  }
}

test "a token that can't sign in or can be guessed stops the broker, which shows no token or name" {
  setting = each(
    "ship:correct horse battery staple",
    `{"correct horse battery staple":"ship"}`,
    "ship:しんかい6500-よこすか-2027",
    "ship:0123456789abcde",
    "ship:" + "a".repeat(4078),
    "ship:" + "a".repeat(5000),
    "ship:0123456789abcdef,spare:6500",
    "0123456789abcdef0123456789abcdef:ship",
    `{}`,
    `{"6500":"ship"}`,
    ` {"0123456789abcdef":"ship", "6500":"spare"}`,
    `{"0123456789\u0020bcdef":"ship"}`,
    `{"0123456789abcdef":"ship"`,
    "ship:0123456789abcdef,spare:0123456789abcdef",
    "0123456789abcdef",
    "",
  )
  with_broker(tokens: setting, broker => {
    expect_refused(broker)
    for part in ["ship", "spare", "horse", "6500", "0123456789", "aaaa"] {
      expect not broker.stderr().contains(part)
    }
  })
}

test "the shortest and the longest tokens sign in, as does each of several" {
  (setting, secret, capacity) = each(
    ("ship:0123456789abcdef", "0123456789abcdef", 1200),
    ("ship:" + "a".repeat(4077), "a".repeat(4077), 1_000_000_000),
    ("ship:0123456789abcdef,spare:fedcba9876543210", "0123456789abcdef", 1200),
    ("ship:0123456789abcdef,spare:fedcba9876543210", "fedcba9876543210", 1200),
    (`{"0123456789,bcdef":"ship"}`, "0123456789,bcdef", 1200),
    (` { "0123456789\u0061bcdef" : "ship" } `, "0123456789abcdef", 1200),
    ("しんかい 6500:01234567:9abcdef", "01234567:9abcdef", 1200),
  )
  with_broker(tokens: setting, _ => {
    expect send("link", "gateway {secret} {capacity}\n") == "plan {capacity}\n"
    expect send_last("eve", "gateway 6500 1200\n") == "error bad-token\n"
  })
}

// Whatever tokens the broker is given, either each signs in, or it's refused for breaking the rule
// in README.md.
fn check_tokens(secrets: [Text], prefers_json: Bool, capacity: Int) {
  is_json = prefers_json or secrets.is_empty() or secrets.any(it => it.has(',') or it.has('"'))
  setting = if is_json {
    json.encode(Map.of(secrets, secret => (secret, "yokosuka")))
  } else {
    secrets.map(secret => "yokosuka:{secret}").join(",")
  }

  is_allowed = not secrets.is_empty()
    and secrets.all(it => 16 <= it.size <= 4077 and it.bytes.all(byte => 32 < byte < 127))
  with_broker(tokens: setting, broker => {
    if is_allowed {
      for i, secret in secrets {
        expect send("link {i}", "gateway {secret} {capacity}\r\n") == "plan {capacity}\n"
      }
    } else {
      expect_refused(broker)
      expect not broker.stderr().contains("yokosuka")
    }

    expect not (broker.stdout() + broker.stderr()).contains("zzzz")
  })
}

test "every character in a token either signs in or stops the broker" {
  odd = Char(u8(each(1..=128)))
  check_tokens(["{odd}zzzzzzzz{odd}zzzzzzzz{odd}"], each(false, true), 1200)
}

table TokenSize | bytes: Int {
  usual         | 32
  shortest      | 16
  longest       | 4077
  too_short     | 15
  too_long      | 4078
  huge          | 20_000
}

data DrawnToken { size: TokenSize, odd: Char?, place: u16 }
type DrawnTokens = List<DrawnToken> where it.size <= 3

test "if the broker starts, every token that it was given signs in, and none is short" (
  drawn: DrawnTokens,
  prefers_json: Bool,
  capacity: plan.BitsPerSecond,
) {
  var secrets = List<Text>()
  for i, each in drawn {
    odd = each.odd.map(char => "{char}") else ""
    var secret = "{i}".pad_end(each.size.bytes - odd.size, 'z')
    secret.insert(1 + each.place % secret.size, odd)  // Its first byte keeps it unlike the others.
    secrets.push(secret)
  }

  check_tokens(secrets, prefers_json, capacity)
}

test "nobody becomes the gateway without its token, which isn't logged" {
  with_broker(_ => {
    since = checkpoint()
    _ = connect_gateway(2000)
    expect send_last("eve", "gateway guess 9000\ncapacity 9000\n") == "error bad-token\n"
    expect send_last("mal", "capacity 9000\n") == "error bad-line\n"
    expect send("link", "capacity 2000\n") == "plan 2000\n"
    expect since.places_reached(token) == [] and since.places_reached("ship") == [:log]
  })
}

test "a token that was also given as a name isn't logged" {
  with_broker(tokens: "{token}:{token}", broker => {
    expect connect_gateway(2000) == "plan 2000\n"
    expect not broker.stderr().contains(token)
  })
}

test "a sign-in is logged with its name, unless any token is in that name" {
  spare = "fedcba9876543210"
  held = each("research-vessel-yokosuka", token, spare)
  name = each("", "ship-") + held + each("", "-2027")
  setting = each(
    "{name}:{token},spare:{spare}",
    json.object().put(token, name).put(spare, "spare").finish(),
  )
  with_broker(tokens: setting, broker => {
    expect connect_gateway(2000) == "plan 2000\n"
    printed = broker.stdout() + broker.stderr()
    expect not printed.contains(token) and not printed.contains(spare)
    expect printed.contains("signed in")
    if name.contains("yokosuka") { expect printed.contains("gateway {name} signed in") }
  })
}
