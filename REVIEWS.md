# Reviews

## 2027-01-08, of 2eadab4

Two bugs were found. Both were seen in the program from `stet build`, over loopback.

### 1. A stranger can work out a token that has a known start, and take over the link

**Input.** The token is `shinkai6500-` and then 32 random hex digits. A client knows only that start,
and can't read the log. For each of the 16 digits that could come next, it connects, sends `link`,
and then sends a line made of the last 10 bytes that it knows, the digit and 69 zero bytes. It times
the `error bad-line`, 25 times for each digit, keeps the digit with the lowest median, and goes on to
the next.

**The right answer.** It learns nothing. By rules 9 and 6 in NOTES.md, nothing that the broker prints
or sends gives a token away, and only the gateway can state the capacity. This token is allowed, and
has as many random bits as the one in README.md.

**What happened.** The right digit is refused 20 to 30 µs sooner than the others. In three runs of
three, each with a new token, the client had all of it after 12,800 connections and 1.3 s, and never
got `try-later`. It signed in with a capacity of 1000000000, and the real gateway, which had stated
1200, got `error replaced`. A real network is noisier, and would take more tries.

Someone who can read the log needs no timing. Seeing which guesses were `[hidden]` gave the whole
token in 272 connections. The open question in NOTES.md only admits that such a reader can tell when
a guess has about 11 bytes right. But any 10 known bytes in a row lead to all that follow. I saw no
way in against a token that's random throughout.

### 2. While scientists are subscribing, a fall in capacity goes unheeded for 15 s

**Input.** The catalog has 1000 measurements of 100 bits, and the crew's reserve is 1000. The gateway
signs in with 10000 and sends 90 readings a second, which is what the link has room for. 200
scientists connect together, as they would after a restart. Each subscribes to 100 measurements, and
waits for each `ok` before sending the next. They desire 1 to 10 s, accept 5 to 10 minutes, and have
mixed importances. Everyone reads all that they're sent. After 6 s the gateway sends `capacity 1000`.

**The right answer.** `plan 1000` and everyone's suspension, within about 0.6 s, which is README.md's
figure for these sizes "while every scientist is sending commands". By rules 1 and 3, the plan never
touches the crew's share, even for a moment, and a scientist is told when they can't be served.

**What happened.** `plan 1000` came 15.5 s later, once the subscribing was over. Until then the plan
stayed one for 10000, on a link with room only for the crew, and scientists were sent 1.4 million
more `active` lines. Nothing was logged. With a capacity of 3000 and 15 readings a second, the delay
reached 3.5 s. It's 0.2 s with no readings, and less if each scientist sends all 100 lines at once.

### For the owner to decide

These look deliberate, and README.md or NOTES.md gives most of them, but each could hurt a user.

- **A low request can all but stop a high one.** With 200 bit/s for science and readings of 100 bits,
  `subscribe depth 500 60000 high` is `active depth 500`. Someone else's `subscribe temp 505 505 low`
  makes it `active depth 50501`.
- **Readings can come twice as often as a scientist was told.** With depth planned at 1000,
  `subscribe depth 2000 2000` is `active depth 2000`. If readings are 1001 ms apart, that scientist gets
  every one. That follows from rule 5, but NOTES.md also says "up to half a planned interval early".
- **A gateway that resends its backlog makes duplicates.** Times 1000, 2000, 3000, 1000, 2000, 3000 all
  reach the scientist.
- **`active` assumes that the link interleaves readings.** With 300 bit/s for science, a low request
  for a 16,000-bit reading is admitted beside `depth 1000 1000 high`. A link that sent one reading at a
  time would hold depth up for 53 s, with no warning.
- **One machine can take every scientist's place.** 200 connections that each sent a blank line were
  still there 65 s later, and a newcomer got `error full`. The gateway could still sign in.
- **Anyone who can connect can fill the log's disk.** 5,000 bad lines wrote 1.8 MB in 0.3 s.

### What else was tried, and found right

- The log: every byte value in four places in a line, IPv4 and IPv6, sign-ins with a byte order mark,
  in UTF-16 or with the token split, and `idle`, `too-slow`, `replaced` and `line-too-long`. With 1024
  files and 1,200 silent connections, each `error full` had one `closed` line, and the gateway got in.
- Falling, jumping and settling on the real clock, with a takeover during the wait.
- Scientists who vanish, stop reading, read slowly or close only their sending side.
- The largest timestamps and capacities, and catalogs that are empty, repeat a name, or have a byte
  order mark, CR LF or Japanese comments.
- Releasing 100 held readings of 4,000 bytes to each of 199 scientists, and then losing the gateway.

## 2027-01-08, of d224d14

This second review looked where the first didn't, and found one more bug. It was seen in the program
from `stet build`, over loopback. The code hasn't changed since the first, whose bugs weren't tried again.

### 1. A scientist who is steadily catching up on a backlog is cut off, with no error and no log line

**Input.** The catalog is `depth 100`, the crew's reserve is 1000, and the gateway signs in with 1200.
Ann sends `subscribe depth 1000 4000`. Her program uses the default socket options, and reads a line
every 0.1 s, ten times as fast as the plan sends them. The gateway passes on two hours' backlog at once:
7,200 lines from `reading depth 0 6490.2` to `reading depth 7199000 6490.2`, which is 208 KB. Then it
sends one reading a second.

**The right answer.** Ann keeps her subscription, and gets every reading. NOTES.md cuts off a scientist
who falls 512 KB behind, with `error too-slow`, or who "reads nothing for 55 s", or whose machine doesn't
answer. She is under half that far behind, is gaining, and never went more than 0.11 s without reading.

**What happened.** After 57 s, in three runs of three, her subscription ended and the gateway was sent
`plan 1200`, with no depth in it. She had read 570 lines by then. She got no `suspended` or `error` line,
and nothing was logged. She could still read what her own machine held, which is over five minutes' worth
at her pace, and only then saw the connection reset. About 3,000 of the readings never reached her.

It's the same at 20 lines a second. With Ethernet's segment size of 1460, the cut came after 80 to 94 s.
It didn't happen at 100 lines a second, with one hour's backlog, or in nine minutes of falling behind
gradually.

### For the owner to decide

- **Plans that each fit can add up to more than the link carries.** README.md says that a reading is due
  one interval after the last, whatever the plan was in between. So a slow measurement goes at the pace of
  the link's best moments. With `image 16000`, `subscribe image 10000 600000`, a reserve of 1000, and a
  capacity that alternates between 1400 and 1100 every 10 s, a simulated submersible that followed the
  broker's plans that way sent 1,424,000 bits in an hour. Science had room for 900,000. The rest has to
  come out of the crew's share, or wait in a queue that keeps growing. It was 912,000 with `--wobble 10`,
  and there was no excess on a link that stayed within 5% of 1500.
- **Setting the submersible's clock back can nearly double a scientist's wait.** Depth is planned at 1000
  for someone else, and Ann has `subscribe depth 60000 60000`. The times run from 0 to 50000, and then start
  again at 1000. Ann gets the first reading and then the 111th, so she'd wait 110 s, and is `active`
  throughout. Thinning goes by timestamps, as NOTES.md says, but rule 5 promises more than this.
- **Times in the wrong unit go unnoticed.** If the gateway gives them in seconds, `subscribe depth 1000 1000`
  gets every reading, so all looks well. After `subscribe depth 1000 4000`, none of the next 300 arrived,
  and neither side was told.

### What else was tried, and found right

- Starting: a second broker on the same port, odd numbers for the reserve, odd forms of GATEWAY_TOKENS, and
  a catalog that's missing, a folder, a link, a pipe or in Shift JIS.
- Lines that are split across packets, replies that are due just before a closing error, a value that looks
  like HTTP, and numbers with a sign, an underscore or 100 digits.
- A gateway that stalls partway through a line while it's being sent plans, and a broker that's stopped for
  65 s and then continued.
- At the largest size: 600 changes of capacity in a burst, 300,000 readings on one connection, 199 scientists
  who stop reading while one carries on, and a gateway that keeps its link through 100 s of others' commands.
- Memory stayed under 40 MB in those runs, and under 6 MB over 60,000 connections that were reset.
