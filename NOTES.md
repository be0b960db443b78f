# Notes

## Rules that must always hold

1. Science never takes more than the capacity last stated, and never touches the crew's share. No plan
   asks for it, even for a moment. However the capacity changes, a submersible that follows the plans
   by README.md's timer rule sends no more in any period than science had room for, plus one reading
   of each measurement.
2. At the largest sizes, a fade gets its plan and its suspensions within 2 s, with no reading lost or
   reordered, however busy the scientists are.
3. A measurement is paid for once, however many of us want it, and isn't sent faster than any of
   us asked for.
4. If my slowest acceptable interval can't be met, I'm told that I'm suspended, and I'm told again
   when that changes.
5. I'm only suspended if the working capacity has no room for me with everyone at their slowest,
   however important they are. A less important request never takes my place, and is slowed before
   mine.
6. I get only the measurements that I subscribed to, at about the interval that I was told, and
   no reading is held back if the next planned one would come too late for me.
7. A scientist who stops reading, or whose machine vanishes, holds up nobody else. One who vanishes
   gives up their share of the link within two minutes, and one who's only silent keeps theirs.
8. The working capacity is never more than `--wobble` percent below the stated one. Unless that
   limit forces it up, it never rises within `--settle` seconds of its last change while the link
   stays up. Once the stated capacity has stood still for twice `--settle` seconds, the plan is the
   one that we'd have had without `--wobble`.
9. Only the gateway can state the capacity or supply readings.
10. If the broker starts, every token that it was given can sign in, with any valid capacity, and
    none is under 16 bytes.
11. Nothing that the broker prints or sends gives a token away, unless a client sent it as a line that
    README.md calls plain. Neither the log nor a reply, nor how long either takes, tells me how near a
    wrong guess is to a token.
12. No scientist is cut off without a line in the log. Each connection that's closed with an error,
    and each scientist who's given up on, gets exactly one `closed` line, in printable ASCII, whatever
    the client sent. One who hangs up in an orderly way gets none. Logging changes nothing that any
    client is sent.

## Other rules

These are the rules that a user would notice, and that neither SPEC.md nor README.md gives.

### Starting and signing in

- A catalog has 1 to 1000 lines of `NAME BITS`, and `#` starts a comment. A name is up to 32 letters,
  digits, `_`, `-` or `.`, and its case matters. A reading takes 1 to 16,000 bits, framing included.
- A bad option or catalog stops the broker with exit code 2, and a port that's taken with code 1.
- The message about a missing or bad GATEWAY_TOKENS is the same whatever was wrong with it.
- A gateway's sign-in is logged with its token's name, unless that name has any of the tokens in it.
- After 30 tries with a token under 16 bytes, an address gets `try-later`, with one more try every
  2 seconds. A longer token is always checked, so that guessers can't lock the gateway out.

### Connections

- There's room for 200 scientists, with 100 subscriptions each. The gateway isn't one of the 200.
- A connection has a minute to send the whole of its first line. Unless that's a sign-in, it's then a
  scientist's, even if the line was blank. A scientist may stay silent, even partway through a line,
  and their blank lines are ignored.
- If a command has several mistakes, the error names the first.
- While the gateway has lines waiting, a scientist's command gives way to them, for up to a second.
  Their readings and notices don't wait.
- Closing just the sending side of a connection ends it, and its subscriptions.
- A scientist who gets `error too-slow` is first sent what was queued for them.
- A scientist who closes their connection with lines unread resets it, and so is logged as `lost`.
- An outage of the ship's network that lasts 55 s can disconnect a scientist, as a vanished machine
  does.
- A `closed` line is logged even if the client has gone before its `error` line can be sent.

### The plan

- A capacity counts as having stood, however soon the next is stated.
- If a settling is due when a capacity is stated or a scientist sends `link`, it happens first.
- If the broker is too busy to announce a settling on time, the next isn't put off, so the two may be
  announced less than `--settle` seconds apart, or together.
- The capacity is what the link carries up to the ship, so sending a plan isn't counted against it.
- The gateway has to queue readings that fall due together.
- A request that doesn't fit doesn't keep out a cheaper, less important one.
- Subscribing to a measurement again keeps the request's age, and doesn't restart its thinning.
- If an interval changes several times before a scientist can be sent it, they may get only the
  latest. Every suspension is sent.

### Readings

- A reading that isn't in the plan is dropped without an error. A new or resumed subscription isn't
  sent readings that arrived before it, so a suspension drops one that was being held back.
- Thinning goes by timestamps. A reading may be up to half a planned interval early. A repeat of the
  last one that a scientist got is dropped, unless a later one has been held back since.
- The link's own losses and delays can leave a gap longer than the slowest interval, with no notice.
- Readings that come faster than the plan says, as they do until a slower plan reaches the
  submersible, may reach a scientist more often than they were told.
