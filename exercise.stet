// The exercise that's being explored, which the C program provides.

// A simulated thread's number. They're counted from 0.
pub type Thread = Size

// What a thread would do next. The texts are bytes because a C string needn't be UTF-8. `reads` and
// `writes` are names of variables, separated by spaces or commas.
pub data Description {
  label: List<u8> = [],
  reads: List<u8> = [],
  writes: List<u8> = [],
  // The thread can't take this step yet.
  is_blocked: Bool = false,
  // The thread has no more steps, so the other fields are ignored.
  is_finished: Bool = false,
}

pub port Exercise {
  thread_count() readonly -> Int

  // Puts all of the exercise's state back as it was at the start.
  reset()

  describe(thread: Thread) readonly -> Description

  // Takes the step that `describe` gave for this thread.
  step(thread: Thread)

  // Returns what's wrong, if anything. It's called after a reset, and after each step.
  check_step() readonly -> List<u8>?

  // Returns what's wrong, if anything. It's called once every thread has finished.
  check_end() readonly -> List<u8>?

  // Returns a copy of the bytes that hold everything that affects a run. It's empty if the exercise
  // gives no size.
  state() readonly -> List<u8>

  // Returns whether it's meant never to finish, so that it has no livelocks.
  runs_forever() readonly -> Bool
}

// Why an exercise can't be explored or replayed. None of these says whether it has a race.
pub type Problem =
  | no_threads
  | bad_limit(BadLimit)
  // The same schedule went two different ways.
  | not_repeatable
  // One thread's step changed another's, though their descriptions don't conflict.
  | hidden_access(Interference)
  // A schedule names a thread that's blocked, finished or unknown at that point.
  | cannot_step(BadChoice)
  // A reset left different bytes from the call's first, starting at this offset.
  | reset_differs(Size)
  // Equal bytes had different descriptions or check results, or led to different states.
  | hidden_state

pub type BadLimit =
  // `max_runs` or `max_steps` is less than 1, or `max_extra_runs` is negative.
  | runs
  // `max_states` is negative.
  | visit

// The position counts from 0.
pub data BadChoice { position: Size, thread: Int }

// The step that was taken, and the one that it changed, each with its thread.
pub data Interference { thread: Thread, label: Text, other_thread: Thread, other_label: Text }
