# Thin Link Subscription Merger

A deep-sea submersible reaches its support ship through an acoustic link that carries very little.
This program is a broker that shares that link among the scientists on the ship. They connect over
TCP and subscribe to measurements, each with a desired interval and a slowest acceptable one. The
broker merges their requests into one plan that the link can afford, and sends it to the *gateway*,
which is the program that runs the ship's end of the link. It then thins the readings that come back
for each scientist, and tells anyone whose request can't be met. It keeps nothing on disk.

## Trying it

You need `stet` and `bash`. Run this in the project's top folder, to build the broker and start it.
It prints `listening on 127.0.0.1:9000`, and runs until you press Ctrl-C.

```sh
stet build
printf 'depth 100\ntemp 100\nsonar 1000\n' >catalog.txt
export GATEWAY_TOKENS=ship:only-for-this-example
tmp/main --listen 127.0.0.1:9000 --catalog catalog.txt --crew-reserve 1000
```

A client opens a TCP connection to that address, and sends and reads lines of text. Paste this into a
second terminal. It connects three times, as the gateway (`link`) and as two scientists, Ann and Bo.

```sh
bash <<'END'
broker=/dev/tcp/127.0.0.1/9000 link=3 ann=4 bo=5
exec 3<>$broker 4<>$broker 5<>$broker
say() { echo "$1 > $2"; echo "$2" >&"${!1}"; }
hear() { for who; do read -r line <&"${!who}"; echo "$who < $line"; done; }

say link 'gateway only-for-this-example 1200'; hear link
say ann 'subscribe depth 1000 4000 high';      hear ann ann link
say bo 'subscribe temp 1000 2000 low';         hear bo bo link
say link 'reading depth 52000 6490.2';         hear ann
say link 'capacity 1150';                      hear link bo
say link 'capacity 1050';                      hear link ann bo
END
```

It prints these lines, where `>` marks one that's sent to the broker and `<` one that comes from it.

```text
link > gateway only-for-this-example 1200
link < plan 1200
ann > subscribe depth 1000 4000 high
ann < ok
ann < active depth 1000
link < plan 1200 depth=1000
bo > subscribe temp 1000 2000 low
bo < ok
bo < active temp 1000
link < plan 1200 depth=1000 temp=1000
link > reading depth 52000 6490.2
ann < reading depth 52000 6490.2
link > capacity 1150
link < plan 1150 depth=1000 temp=2000
bo < active temp 2000
link > capacity 1050
link < plan 1050 depth=2000
ann < active depth 2000
bo < suspended temp no-room
```

At first the link carries 1200 bits per second, of which the crew keeps 1000. That leaves room for
depth and temp once a second each. As the link fades, Bo's less important request is slowed and then
suspended. To type lines yourself, use any plain TCP client, such as `nc 127.0.0.1 9000`.

## Running it on a ship

`--listen` is the address that scientists and the gateway connect to. `--catalog` names a file that
lists each measurement, and the bits that one reading takes on the link. `--crew-reserve` is the bits
per second that the plan has to leave for the crew.

The gateway signs in with a token from GATEWAY_TOKENS. Don't use the example's, but make a random
one, as this does, and give the gateway the part after the colon.

    export GATEWAY_TOKENS=ship:$(od -An -N16 -tx1 /dev/urandom | tr -d ' ')
    echo "$GATEWAY_TOKENS"

There has to be at least one token, and each has to be 16 to 4,077 bytes of printable ASCII, with no
spaces. Write `name:token` pairs separated by commas, or JSON such as `{"token":"name"}`, where a
token can also have commas and double quotes. If any token breaks the rule or is repeated, the broker
exits with code 2 before it listens. Its message shows no token or name.

Scientists don't sign in and nothing is encrypted, so keep the broker on the ship's own network.

## Holding the plan steady

An acoustic link's capacity never stands still, and each new plan has to go down to the submersible.
So the plan is built for a *working capacity*, which falls with the stated one but is slow to rise.

| Option | A whole number | Default | Meaning |
|-|-|-:|-|
| `--wobble PERCENT` | 0 to 50 | 0 | How far the working capacity may be below the stated one. At 0 they're always equal. |
| `--settle SECONDS` | 1 to 3600 | 300 | How long a higher capacity has to last before the plan uses all of it. |

The working capacity moves in just these ways:

1. **Start.** When a gateway signs in while the link is down, it's the stated capacity. One that
   replaces a connected gateway carries on from it, and its sign-in is one more statement.
2. **Fall.** A stated capacity that's below it brings it down at once.
3. **Jump.** It's never below the stated capacity less PERCENT percent, rounded up, and rises to that
   at once. So a short fade doesn't keep everyone suspended.
4. **Settle.** Once it has gone SECONDS without changing, with the stated capacity above it throughout,
   it rises to the lowest capacity that stood during that time. This goes by the broker's clock, and
   happens whether or not anyone sends anything.

Try `--wobble 10` for a link that stays within 5% of its usual capacity. In a simulated hour, with a
capacity near 1500 restated every ten seconds, that cuts over 350 changes of plan to under 35.

The cost is that up to 10% of the stated capacity goes unused. All of that comes out of science's
share, since the crew keeps its whole reserve. At 1500 with a reserve of 1000, science can lose 150 of
its 500 bit/s, and on that link it loses about 70 on average. So readings come more slowly, and a
request that would only fit in the stated capacity is `no-room`. Once the stated capacity stands
still, it's all in use within twice SECONDS, which is ten minutes by default.

## The protocol

The broker's lines are printable ASCII, with one space between words. A client's may also have tabs.
It can put any run of spaces and tabs between or around its words, and leading zeros on a number. Any
other byte before the line's ending gets `error bad-line`.

Intervals are in milliseconds, from 1 to a day. Capacities are in bits per second, from 0 to a
billion, and include the crew's share.

The broker's lines can be much longer than those it accepts, since two of them grow with the catalog.
These sizes leave out the line's ending, which is LF. A client may also use CR LF.

| Line | Its most bytes |
|-|-:|
| Any that's sent to the broker | 4,096 |
| `plan`, to the gateway | 42,015 |
| `measurements`, to a scientist | 39,012 |
| Any other that the broker sends | 4,096 |

| A scientist sends | The reply |
|-|-|
| `list` | `measurements NAME=BITS …` |
| `link` | `link STATED WORKING WAIT`, or `link down` when there's no gateway. WAIT is the seconds, rounded up, until the working capacity will settle if nothing more is stated. It's 0 when the two capacities are equal. |
| `subscribe NAME DESIRED SLOWEST [high\|normal\|low]` | `ok`, and then its status. The default is `normal`. |
| `unsubscribe NAME` | `ok`. Closing the connection ends all of its subscriptions. |

| A scientist may be sent at any time | Meaning |
|-|-|
| `active NAME INTERVAL` | Readings now come at this interval. |
| `suspended NAME no-room` or `no-link` | SLOWEST can't be met. The subscription resumes by itself when it can. |
| `reading NAME TIME VALUE` | A reading. VALUE is just as the gateway gave it, but the spacing is the broker's, and TIME has no leading zeros. |

| The gateway sends | Meaning |
|-|-|
| `gateway TOKEN CAPACITY` | Its first line. It replaces any earlier gateway. |
| `capacity CAPACITY` | The link's capacity now. A gateway that's silent for a minute is dropped, so repeat this when there are no readings. |
| `reading NAME TIME VALUE` | TIME is when it was taken, in milliseconds on the submersible's clock, from 0 to 2^56. VALUE is one word. |

The gateway is sent `plan CAPACITY NAME=INTERVAL …` whenever it states a capacity or the plan changes.
CAPACITY is the stated capacity, and each plan replaces the last. The gateway should ignore one that
names an older capacity, since a new one is on its way, and should stop the reporting while it isn't
connected. Many `plan` lines only repeat the last one's intervals, so send a plan down only when its
intervals have changed from those that the submersible is following. The gateway has to keep reading,
and act only on the latest plan. Once unread plans have filled its socket, the broker stops reading
its lines, and drops it after a minute.

The submersible has to time its readings by this rule. Each millisecond, a measurement earns one over
its planned interval, and a reading is due when it has earned a whole one. It starts at nothing,
carries any fraction over, and earns nothing while it's out of the plan. So a new plan doesn't restart
a timer: after 10 s at `image=40000` and 10 s at `image=160000`, it has earned 5/16 of a reading. Then
however the capacity changes, it sends no more in any period than science had room for, plus one
reading of each measurement. That supposes that each plan reaches it at once. Until a slower plan
does, it sends at the old one's rate.

The link has to interleave readings, so that small ones go up while a large one is still on its way.
The broker only fits the plan's average rate to the capacity. On a link that sends one reading at a
time, a 16,000-bit one takes 80 s at 200 bit/s, and those behind it can come later than their slowest
intervals. Their scientists are still told `active`, and get no warning.

A refused line gets `error CODE`. The connection stays open after `unknown-measurement`,
`bad-interval`, `bad-importance`, `bad-timestamp`, `not-subscribed` and `too-many-subscriptions`. It's
closed after `bad-line`, `line-too-long`, `bad-token`, `try-later`, `bad-capacity`, `replaced`, `full`,
`idle` and `too-slow`.

## Keeping up

The broker gives up on a scientist whose machine takes nothing that it's sent for 55 s, or doesn't
answer. Their subscriptions end, and the connection is reset with no `error` line. What their machine
already holds can still be read, and the rest is lost.

**After a backlog, read at least 10 KB a second until you've caught up.** That's about 350 lines of
`reading depth 7199000 6490.2`. A machine whose buffer is full takes nothing more until most of it has
been read, so the broker can't tell a slow reader from one who has stopped, and ten lines a second is
too slow. At 10 KB a second, any backlog under 512 KB is read within 55 s, whatever the buffer's size.
A program that's slower than that should read the lines into a queue of its own. A scientist who falls
more than 512 KB behind may get `error too-slow` however fast they read.

## Why a connection was closed

Each time the broker closes a connection with an `error` line, it logs one line on standard error. It
also logs one, with the code `lost`, when it gives up on a scientist or their connection is reset.
An error that leaves the connection open isn't logged this way, nor is a client who hangs up in an
orderly way. A shutdown logs one line for everyone, which doesn't begin with `closed`.

    closed ADDRESS CODE "LINE"

    closed 192.168.1.20 bad-line "subscibe depth 1000 4000"
    closed 192.168.1.2 bad-capacity "[hidden]"
    closed 192.168.1.2 idle
    closed 192.168.1.20 lost

ADDRESS is the client's IP address, or `unknown`, and CODE is `lost` or what they were sent. LINE is
the line that was refused, and there's none after `line-too-long`, `replaced`, `full`, `idle`,
`too-slow` or `lost`.

LINE is quoted whole, without its ending, if it's plain, and is `[hidden]` otherwise. A line is plain
if all of these hold:

- Split at each space, it has at most five words, of at most 12 bytes each.
- Each word is all lower-case letters, or all digits and dots.
- It doesn't have `gateway` in it.

The rule never looks at the broker's tokens, so neither the log nor its timing says how near a guess
was. It hides any token that's sent in one piece, and many harmless lines too, such as one that names
`sea_temp`. It can't hide a token, or part of one, that arrives as a plain line. So
`gatway correct horse battery staple` is quoted, and so is `4096 1138 2187 6500`. A token with a
capital letter in it is never shown whole, and a random one is very unlikely to be.

If the log is a pipe or a terminal that isn't being read, the broker carries on. Once 1 MB is waiting
it drops lines, and later says how many.

## How the plan is made

1. The budget is the working capacity less the crew's reserve, or nothing if the reserve is larger. A
   measurement costs its bits divided by its interval, however many people want it. That cost is
   rounded up to a millionth of a bit per second, so a plan that would fit to the last fraction may be
   a little slower, or leave a request out.
2. Requests are admitted at their slowest intervals, the most important first and then the oldest.
   One that doesn't fit is suspended, and gets no readings even if others get that measurement more
   slowly. Each scientist is trusted to say how important each of their requests is.
3. What's left brings `high` requests toward their desired intervals, then `normal`, then `low`. If a
   level doesn't fit, its requests are slowed by the least common factor that does. The room that
   rounding leaves goes to the oldest first, so a cheap request may end up much faster than its equal.
   Room that's too little to speed a request up by a whole millisecond goes to less important ones.
4. Each scientist gets every nth reading, for the largest n that isn't slower than they desire, or
   every reading if the plan is slower than that. The others are held back. If the plan then slows so
   that their next reading would come too late, they're sent the latest one that was held back.
5. A reading that's earlier than the last one that was sent or held back is passed on, even after a
   suspension, since the clock may have been set back. Any that's being held is dropped, and thinning
   goes on from the earlier time. If the clock is set back and no such reading comes for a scientist,
   their wait can be longer by as much as the clock moved.

## What's proved

`stet prove` proves everything in this list, for any catalog, capacity and subscriptions. The proofs
are about what the broker decides, and not about how soon it happens or what's then written to a
socket. "Affordable" goes by the working capacity, with each measurement's cost rounded up as above.

- **Capacity.** Each plan fits in the last capacity that the broker has read, less the crew's reserve.
  That holds over any length of time, counting one reading for each whole interval. If the reserve
  leaves nothing, the plan sends nothing. Whenever the plan changes, it's marked to be sent to the
  gateway.
- **Changing plans.** A submersible that follows the timer rule, and has each plan from the moment
  it's made, sends no more in any period than the stated capacities left for science, plus one reading
  of each measurement. This is about a model of that rule, since the submersible's code isn't here.
- **The working capacity.** It's never above the stated one, or more than PERCENT percent below it.
  Given when each capacity was stated and the time now, it starts, falls, jumps and settles as above.
  So only a jump raises it within SECONDS of its last change, counting a settling from when it was
  due, and it equals a stated capacity that has stood still for twice SECONDS. Subscribing,
  unsubscribing and leaving don't move it or its wait.
- **Merging.** A measurement has one name and one place in the plan. It's only sent for a request
  that's served, and no faster than that request desires.
- **Suspension.** A request is only suspended if no affordable plan could serve it without suspending
  one that's more important, or as important and older.
- **Slowing.** The plan is only slower than a served request desires if no affordable plan could
  speed it up without suspending someone, or slowing a request that's at least as important.
- **Subscriptions.** The plan is always the planner's answer for the current subscriptions and
  working capacity. Subscribing adds or replaces just that request, unsubscribing removes just that
  one, and a scientist who leaves has none left.
- **Statuses.** A subscription is "suspended" exactly when the plan can't meet its slowest interval,
  with `no-link` exactly when no capacity is stated. Otherwise its status is the interval that
  thinning aims for, which is no slower than that. Each change makes a notice for each new or changed
  status, and for no other.
- **Readings.** A reading that the broker accepts is addressed to each scientist who's `active` for
  it, unless thinning holds it back, and to nobody else. Going by the times that thinning remembers,
  it's only held back if it's no earlier than the last that was sent or held back for them, and the
  plan's next one is due within their slowest interval. Punctual readings are passed on at exactly the
  interval that they were told. A held reading is only released to the scientist it was held for,
  while they're `active`.
- **The gateway.** A connection only becomes the gateway after the token check has passed, and only
  the code for a gateway's connection states the capacity or supplies readings. A capacity, a
  reading or a disconnection under any id but the current gateway's changes nothing.
- **Lines.** `plan` and `measurements` lines are never longer than the table above says. A token
  that the broker's rule allows fits in a sign-in line, with any capacity.
- **The log.** The quote in a `closed` line is printable ASCII, whatever the client sent. A
  connection that's closed with an error is reported to the log once, except perhaps for `idle`,
  `line-too-long`, and a `full` that's due to the machine's own limit on connections. A scientist's
  connection that breaks is reported once too, unless they're found to have hung up.

The proofs say nothing about a call that panics or never ends. Indexes and sums that aren't proved
safe are checked at run time, as is a lookup of a scientist by their id. A failed check undoes that
change and closes the connection that asked for it. If the timer asked, it's logged and tried again a
second later.

## What's only tested

Nothing in this list is proved. `stet test --scripts` runs the tests, apart from the scripts in slow/,
which take real time. To run one of those, use `stet build` and then, say, `slow/vanish.py tmp/main`.

- **From the wire and back.** Tests check that the catalog and the commands are read rightly, that each
  option, command and closed connection leads to the right change, and that the right lines are then
  written, queued and sent. They compare every line that each client is sent with a model of the
  broker, over drawn runs of subscriptions, readings, departures, settlings, and lost and replaced
  gateways.
- **The whole plan.** It's compared with a slow model, with up to 40 measurements of any size and
  interval. That covers how equals share the slowing.
- **The working capacity.** Tests check that the broker reads the clock, runs its timer on time, and
  carries on after a takeover.
- **Readings.** Tests check that every valid reading is accepted, that thinning keeps its times and its
  held reading through other changes, and that it releases or drops that reading when it should.
- **The longest wait.** If the submersible follows each plan by the timer rule and the link loses
  nothing, nobody who's active waits longer than their slowest interval for a reading, however the plan
  changes. The wait counts from their last reading, or from when they became active or asked for a
  shorter slowest interval, if that's later. That holds too when its clock is set back to before its
  last reading. But for someone who was suspended then, the wait may count from the first reading after
  they resume.
- **Tokens.** The broker only starts if all of its tokens meet the rule. Each of them then signs in,
  nothing else does, and each gateway's connection uses its own id.
- **Guessing.** Replies and the log are the same however near a wrong guess is to a token, timing
  `error bad-line` finds no digit of one, and guesses are limited. After it starts, the broker only
  compares a guess with a token by its SHA-256 hash.
- **The log.** Tests check what a `closed` line says, which lines are hidden, that `idle` and
  `line-too-long` are logged once, and that a hang-up is told apart from a broken connection.
- **Connections.** Tests cover takeovers, timeouts, races between clients, and the limits on scientists
  and subscriptions. A scientist who stops reading holds up nobody, and loses their share of the link.
- **The largest sizes.** These are 1000 measurements, and 200 scientists with 100 subscriptions each.
  There a fade gets its plan and its suspensions within 2 s, while everyone is subscribing and 90
  readings a second arrive, and no reading is lost or reordered. It usually takes under half a second.
  The gateway's lines are handled in order, so a backlog ahead of the fade adds about a second for each
  7,000 readings. test/fade.py has the fade come halfway through, and slow/late_fade.py at the end.
- **A machine that vanishes.** Its scientist loses their share within two minutes, and a silent one
  keeps theirs. `stet test` checks that with a model of TCP's timers, which it gives the options that
  the broker set, and slow/vanish.py tries the real timers.
- **Catching up.** A scientist who reads 10 KB a second gets all of a backlog, and one who's cut off is
  logged. Only slow/backlog.py checks that, since it takes real timers.

One case is neither proved nor tested: that the log has a `full` that's due to the machine's own limit
on connections.
