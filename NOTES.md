# Notes

## Open questions

None.

## Rules that must always hold

1. The plan never asks for more than the capacity last stated, and never touches the crew's share,
   even for a moment. At the largest sizes, a fade gets its plan and its suspensions within 2 s, with
   no reading lost or reordered, however busy the scientists are.
2. A measurement is paid for once, however many of us want it, and isn't sent faster than any of
   us asked for.
3. If my slowest acceptable interval can't be met, I'm told that I'm suspended, and I'm told again
   when that changes.
4. I'm only suspended if the working capacity has no room for me with everyone at their slowest. A
   less important request never takes my place, and is slowed before mine.
5. I get only the measurements that I subscribed to, at about the interval that I was told, and
   no reading is held back if the next planned one would come too late for me.
6. Only the gateway can state the capacity or supply readings.
7. A scientist who stops reading, or disappears, doesn't hold up anyone else.
8. If the broker starts, every token that it was given can sign in, with any valid capacity, and
   none is under 16 bytes.
9. Nothing that the broker prints or sends gives a token away, unless a client sent it as a line that
   README.md calls plain. Neither the log nor a reply, nor how long either takes, tells me how near a
   wrong guess is to a token.
10. A scientist whose machine vanishes gives up their share of the link within two minutes, and a
    silent one keeps theirs.
11. The working capacity is never more than `--wobble` percent below the stated one. Unless that
    limit forces it up, it never rises within `--settle` seconds of its last change while the link
    stays up.
12. Once the stated capacity has stood still for twice `--settle` seconds, the plan is the one that
    we'd have had without `--wobble`.
13. Each connection that's closed with an error gets exactly one `closed` line in the log, in
    printable ASCII, whatever the client sent. Logging it changes nothing that any client is sent.
14. However the capacity changes, a submersible that follows the plans by README.md's timer rule sends
    no more in any period than science had room for, plus one reading of each measurement.
15. No scientist is cut off without a line in the log. One who's given up on gets `closed ADDRESS lost`,
    once, and one who hangs up in an orderly way gets no `closed` line.

## Other rules

- The crew's share is a fixed number of bits per second. When the working capacity is less than that,
  science gets nothing.
- A capacity counts as having stood, however soon the next is stated.
- If a settling is due when a capacity is stated or a scientist sends `link`, it happens first.
- A settling counts from when it was due. If the broker is too busy to announce one on time, the next
  isn't put off, so the two may be announced less than `--settle` seconds apart, or together.
- Each scientist states their own importance, for each subscription. Everyone on the ship's network
  is trusted.
- Suspension is the last resort, even if an important request has to slow to its slowest interval.
- The catalog gives a reading's cost, framing included, and capacity is compared with the plan's
  average rate. So the gateway has to queue readings that fall due together.
- The link has to interleave readings. No request is suspended for having to wait behind a large one.
- Sending a plan isn't counted against the capacity, which is what the link carries up to the ship.
- What the common factor leaves over goes to the oldest of equals, since that makes nobody slower.
- A catalog has 1 to 1000 lines of `NAME BITS`, and `#` starts a comment. A name is up to 32 letters,
  digits, `_`, `-` or `.`, and its case matters. A reading takes 1 to 16,000 bits.
- A bad option or catalog stops the broker with exit code 2. So does a missing or bad GATEWAY_TOKENS,
  including one with a short token. That message is the same whatever was wrong with the setting.
- Each measurement's cost is rounded up to a millionth of a bit per second, so a plan that would fit
  to the last fraction may be a little slower, or leave a request out.
- A request that doesn't fit doesn't keep out a cheaper, less important one.
- Intervals are whole milliseconds. Room that's too little to speed a request up by one goes to less
  important requests, so they may have their desired intervals while it doesn't.
- Subscribing to a measurement again replaces the request, and keeps its age.
- A suspended subscription gets no readings, even if others get that measurement more slowly.
- A reading that isn't in the plan is dropped without an error. A new or resumed subscription isn't
  sent readings that arrived before it.
- Thinning goes by timestamps. A reading may be up to half a planned interval early. A repeat of the
  last one that a scientist got is dropped, unless a later one has been held back since.
- A reading that's earlier than the last one that was sent or held back for a scientist is passed on,
  even after a suspension, and one that was being held is dropped. If the clock is set back but no
  such reading comes for them, their wait can be longer by as much as the clock moved.
- The link's own losses and delays can leave a gap longer than the slowest interval, with no notice.
- Readings that come faster than the plan says, as they do until a slower plan reaches the
  submersible, may reach a scientist more often than they were told.
- While the gateway has lines waiting, a scientist's command waits for them, for up to a second. Their
  readings and notices don't wait.
- If an interval changes several times before a scientist can be sent it, they may get only the
  latest. Every suspension is sent.
- A scientist who falls 512 KB behind gets what was queued and then `error too-slow`. If their machine
  takes nothing for 55 s first, they're `lost` instead, even if they're still reading slowly.
- A scientist is disconnected once their machine hasn't answered for 55 s to two minutes, even if the
  cause is an outage of the ship's network.
- There's room for 200 scientists, with 100 subscriptions each. The gateway isn't one of the 200.
- Closing just the sending side of a connection ends it, and its subscriptions.
- A connection has a minute to send the whole of its first line. After that a scientist may stay
  silent, even partway through a line, and their blank lines are ignored.
- A gateway's sign-in is logged with its token's name, unless that name has any of the tokens in it.
- A scientist who closes their connection with lines unread resets it, and so is logged as `lost`.
- A `closed` line is logged even if the client has gone before its `error` line can be sent.
- After 30 tries with a token under 16 bytes, an address gets `try-later`, with one more try every
  2 seconds. A longer token is always checked, so that guessers can't lock the gateway out. Use a
  random one.
