# Notes

## Open questions about the spec

- **Is the crew's share an amount or a fraction?** It's taken as a fixed number of bits per second,
  because the crew needs no less when the link gets worse. When the link carries less than that,
  science gets nothing.
- **Who says what's important?** Each scientist does, for each subscription: `high`, `normal` or
  `low`. Scientists don't sign in, so this trusts everyone who can reach the port.
- **Should an important request keep its desired interval at the price of suspending a less
  important one?** It doesn't. Suspension is the last resort, after everyone has been slowed to
  their slowest acceptable interval.
- **What does a measurement cost?** A catalog file gives the bits that one reading takes on the
  link, framing included. Capacity is compared with the plan's average rate, so the gateway has to
  queue readings that fall due together.

## Rules that must always hold

1. The plan never asks for more than the link's stated capacity, and never touches the crew's share.
2. A measurement is paid for once, however many of us want it, and isn't sent faster than any of
   us asked for.
3. If my slowest acceptable interval can't be met, I'm told that I'm suspended, and I'm told again
   when that changes.
4. I'm only suspended if there's no room for me with everyone at their slowest, and less important
   requests are slowed and suspended before mine.
5. I get only the measurements that I subscribed to, at about the interval that I was told, and
   thinning never makes me wait longer than my slowest acceptable one.
6. Only the gateway can state the capacity or supply readings.
7. A scientist who stops reading, or disappears, doesn't hold up anyone else.
