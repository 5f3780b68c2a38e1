import ./exercise { Exercise }
import ./machine { Machine, Program, crossed_locks }

fn marked(events: [Event]) -> List<Text> {
  events.map(event => event.conflicts.map(it => "{it.mode.name} {it.variable}").join(", "))
}

const mixed = Program {
  threads: [[:load(:x), :load(:y), :store(:z), :load(:z)], [:load(:y), :store(:x)]],
}

test "shared reads and a thread's own variables aren't marked" with Exercise = Machine(mixed) {
  timeline = Timeline.of(Run.replay([0, 0, 1, 1, 0, 0]))
  expect marked(timeline.events) == ["reads x", "", "", "writes x", "", ""]
  expect timeline.schedule == [0, 0, 1, 1, 0, 0] and timeline.interruptions == 1
  expect timeline.ending == :passed and timeline.waiting.is_empty()
}

test "a deadlock shows what each thread waits for" with Exercise = Machine(crossed_locks) {
  timeline = Timeline.of(Run.replay([1, 0]))
  expect timeline.ending == :deadlock and timeline.schedule == [1, 0]
  expect marked(timeline.events) == ["writes y", "writes x"]
  expect timeline.waiting.map(event => event.thread) == [0, 1]
  expect marked(timeline.waiting) == ["writes y", "writes x"]
}

test "an unfinished run doesn't show a thread that's blocked"
    with Exercise = Machine(crossed_locks) {
  timeline = Timeline.of(Run.replay([0, 0]))
  expect timeline.waiting.is_empty() and marked(timeline.events) == ["", ""]
}

type Name = a | b | c

test "the marks are those that comparing every pair of steps gives" (
  steps: List<(Name, List<Name>, List<Name>)>,
) {
  moves = steps.map(((thread, reads, writes)) => Move {
    thread: Int(thread),
    step: Step.parse("", reads.map(it => it.name).join(" "), writes.map(it => it.name).join(" ")),
    is_interruption: false,
  })

  events = mark_conflicts(moves)
  expect events.size == steps.size
  for at, (thread, reads, writes) in steps {
    others = steps.filter(other => other.0 != thread)
    for name in Name.all {
      is_read = others.any(other => other.1.has(name))
      is_written = others.any(other => other.2.has(name))
      expect events[at].conflicts.has(Access { variable: name.name, mode: :reads })
        == (reads.has(name) and is_written)
      expect events[at].conflicts.has(Access { variable: name.name, mode: :writes })
        == (writes.has(name) and (is_read or is_written))
    }
  }
}
