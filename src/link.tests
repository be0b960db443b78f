const damping = Damping { wobble: 10, settle: 4s }

fn at(second: Int) -> MonotonicTime { MonotonicTime.distant_past() + 1s * second }

test "the working capacity falls at once, and only jumps as far as it has to" {
  var link = Link(damping, 1100, at(0))
  for (stated, working) in [(1222, 1100), (1223, 1101), (1080, 1080), (0, 0), (2001, 1801)] {
    link = link.restated(stated, at(0))
    expect (link.stated, link.working) == (stated, working)
  }
}

test "with no wobble, the working capacity is the stated one" (
  first: BitsPerSecond,
  second: BitsPerSecond,
) {
  expect Link(Damping { ..damping, wobble: 0 }, first, at(0)).restated(second, at(0)).working
    == second
}

// It's due to settle to 1125 at 4 s, and to 1200 at 8 s.
fn after_a_dip() -> Link {
  Link(damping, 1100, at(0)).restated(1200, at(0)).restated(1125, at(1)).restated(1200, at(2))
}

test "settling late doesn't put off the next rise" {
  late = after_a_dip().settled(at(7))
  expect late.working == 1125 and late.time_to_settle(at(7)) == 1s
  expect after_a_dip().settled(at(8)).working == 1200
}

test "a capacity has stood, however soon the next is stated" {
  link = Link(damping, 1100, at(0)).restated(1125, at(0)).restated(1200, at(0))
  expect link.settled(at(5)).working == 1125
}

test "a settling that's due comes before a statement" {
  link = after_a_dip().restated(1110, at(4))
  expect link.working == 1110 and link.time_to_settle(at(4)) is none

  // So the capacity that it replaces has stood in the next wait, just as if the timer had run
  // first.
  expect after_a_dip().restated(1240, at(4)).settled(at(7)).working == 1125
  expect after_a_dip().restated(1240, at(4)).settled(at(8)).working == 1200
}

// A model of the four ways in which README.md says that the working capacity moves. It keeps every
// state that the link has been in, however briefly.
data State { second: Int, stated: BitsPerSecond, working: Int }

fn settle_model(edit past: List<State>, second: Int, settle: Int) {
  State { stated, working, .. } = past[past.size - 1]
  start = past.find_last_where(each => each.working != working or each.stated <= working)
    else panic("the two capacities start out equal")
  wait = past[start + 1..]
  if wait.first() is some(first) and second - first.second >= settle {
    lowest = wait.map(each => each.stated).sorted()[0]
    past.push(State { second, stated, working: lowest })
  }
}

type Capacity = Int where 100 <= it <= 130
type Seconds = Int where 1 <= it <= 5
type Step = state(Capacity) | let_a_second_pass

test "the working capacity moves as a model that keeps the whole past says" (
  wobble: Percent,
  settle: Seconds,
  first: Capacity,
  steps: List<Step>,
) {
  var link = Link(Damping { wobble, settle: 1s * settle }, first, at(0)), second = 0
  var past: List<State> = [State { second, stated: first, working: first }]
  for step in steps + List.filled(2 * settle, Step.let_a_second_pass) {
    match step {
      :state(stated) => {
        link = link.restated(stated, at(second))
        var working = min(past[past.size - 1].working, stated)
        while working * 100 < stated * (100 - wobble) { working += 1 }
        past.push(State { second, stated, working })
      }
      :let_a_second_pass => {
        second += 1
        link = link.settled(at(second))
        settle_model(edit past, second, settle)
      }
    }

    expected = past[past.size - 1]
    expect (link.stated, link.working) == (expected.stated, expected.working)
  }

  expect link.working == link.stated
}
