# Reviews

## 2027-01-08, of 2eadab4

Two bugs were found. Both were seen in the program from `stet build`, over loopback.

### 1. A stranger can work out a token that has a known start, and take over the link

**Input.** The token is `shinkai6500-` and then 32 random hex digits. A client knows only that start,
and can't read the log. For each of the 16 digits that could come next, it connects, sends `link`,
and then sends a line made of the last 10 bytes that it knows, the digit and 69 zero bytes. It times
the `error bad-line`, 25 times for each digit, keeps the digit with the lowest median, and goes on to
the next.

**The right answer.** It learns nothing. By rules 9 and 6 in NOTES.md, nothing that the broker prints
or sends gives a token away, and only the gateway can state the capacity. This token is allowed, and
has as many random bits as the one in README.md.

**What happened.** The right digit is refused 20 to 30 µs sooner than the others. In three runs of
three, each with a new token, the client had all of it after 12,800 connections and 1.3 s, and never
got `try-later`. It signed in with a capacity of 1000000000, and the real gateway, which had stated
1200, got `error replaced`. A real network is noisier, and would take more tries.

Someone who can read the log needs no timing. Seeing which guesses were `[hidden]` gave the whole
token in 272 connections. The open question in NOTES.md only admits that such a reader can tell when
a guess has about 11 bytes right. But any 10 known bytes in a row lead to all that follow. I saw no
way in against a token that's random throughout.

### 2. While scientists are subscribing, a fall in capacity goes unheeded for 15 s

**Input.** The catalog has 1000 measurements of 100 bits, and the crew's reserve is 1000. The gateway
signs in with 10000 and sends 90 readings a second, which is what the link has room for. 200
scientists connect together, as they would after a restart. Each subscribes to 100 measurements, and
waits for each `ok` before sending the next. They desire 1 to 10 s, accept 5 to 10 minutes, and have
mixed importances. Everyone reads all that they're sent. After 6 s the gateway sends `capacity 1000`.

**The right answer.** `plan 1000` and everyone's suspension, within about 0.6 s, which is README.md's
figure for these sizes "while every scientist is sending commands". By rules 1 and 3, the plan never
touches the crew's share, even for a moment, and a scientist is told when they can't be served.

**What happened.** `plan 1000` came 15.5 s later, once the subscribing was over. Until then the plan
stayed one for 10000, on a link with room only for the crew, and scientists were sent 1.4 million
more `active` lines. Nothing was logged. With a capacity of 3000 and 15 readings a second, the delay
reached 3.5 s. It's 0.2 s with no readings, and less if each scientist sends all 100 lines at once.

### For the owner to decide

These look deliberate, and README.md or NOTES.md gives most of them, but each could hurt a user.

- **A low request can all but stop a high one.** With 200 bit/s for science and readings of 100 bits,
  `subscribe depth 500 60000 high` is `active depth 500`. Someone else's `subscribe temp 505 505 low`
  makes it `active depth 50501`.
- **Readings can come twice as often as a scientist was told.** With depth planned at 1000,
  `subscribe depth 2000 2000` is `active depth 2000`. If readings are 1001 ms apart, that scientist gets
  every one. That follows from rule 5, but NOTES.md also says "up to half a planned interval early".
- **A gateway that resends its backlog makes duplicates.** Times 1000, 2000, 3000, 1000, 2000, 3000 all
  reach the scientist.
- **`active` assumes that the link interleaves readings.** With 300 bit/s for science, a low request
  for a 16,000-bit reading is admitted beside `depth 1000 1000 high`. A link that sent one reading at a
  time would hold depth up for 53 s, with no warning.
- **One machine can take every scientist's place.** 200 connections that each sent a blank line were
  still there 65 s later, and a newcomer got `error full`. The gateway could still sign in.
- **Anyone who can connect can fill the log's disk.** 5,000 bad lines wrote 1.8 MB in 0.3 s.

### What else was tried, and found right

- The log: every byte value in four places in a line, IPv4 and IPv6, sign-ins with a byte order mark,
  in UTF-16 or with the token split, and `idle`, `too-slow`, `replaced` and `line-too-long`. With 1024
  files and 1,200 silent connections, each `error full` had one `closed` line, and the gateway got in.
- Falling, jumping and settling on the real clock, with a takeover during the wait.
- Scientists who vanish, stop reading, read slowly or close only their sending side.
- The largest timestamps and capacities, and catalogs that are empty, repeat a name, or have a byte
  order mark, CR LF or Japanese comments.
- Releasing 100 held readings of 4,000 bytes to each of 199 scientists, and then losing the gateway.
