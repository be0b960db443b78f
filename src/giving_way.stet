// Scientists' commands give way while the gateway has lines waiting. Connections take turns a line
// at a time, and a command from each of 200 scientists can take half a second. So without this, the
// gateway's lines would pile up, and a fade would wait behind them.
import tasks
import server/listener

// So that a gateway that floods us, or gets stuck, can't shut the scientists out.
const longest_spell = 1s

// One stretch of giving way. It lasts until the gateway has caught up or gone, or until its
// deadline.
data Spell { deadline: MonotonicTime }

type Spells { latest: Spell? = none }

shared port GivingWay = Spells { begin, end, current, is_over }

default GivingWay = Spells {}

// A spell that's under way isn't extended.
fn Spells.begin(edit self, now: MonotonicTime) {
  @latest = @current(now) else Spell { deadline: now + longest_spell }
}

fn Spells.end(edit self) { @latest = none }

fn Spells.current(self, now: MonotonicTime) -> Spell? {
  if @latest is some(spell) and now < spell.deadline { spell } else { none }
}

// A spell is over even if another has begun since.
fn Spells.is_over(self, spell: Spell, now: MonotonicTime) -> Bool { @current(now) != spell }

// Call this as each of the gateway's lines is read.
pub fn note_gateway_line(gateway: listener.Connection) {
  if gateway.buffered().has('\n') or Net.peek(gateway.socket) is :has_input {
    GivingWay.begin(Clock.monotonic())
  } else {
    GivingWay.end()
  }
}

// A gateway's waiting lines go with its connection. No last line will be read to end the spell, so
// scientists would otherwise wait until its deadline for nothing.
pub fn note_gateway_gone() { GivingWay.end() }

// Call this before a scientist's command. It waits out the spell that's under way, but not a later
// one. The gateway's lines keep making news, which has to go out meanwhile, or it could overflow
// the outbox. The last sleep lets everyone else send theirs too, so that no suspension waits for
// this command.
pub fn wait<E>(send_any_news: fn() fails E) {
  spell = GivingWay.current(Clock.monotonic()) else return
  loop {
    is_over = GivingWay.is_over(spell, Clock.monotonic())
    send_any_news()
    if tasks.sleep(1ms) is not :woke or is_over { return }
  }
}
