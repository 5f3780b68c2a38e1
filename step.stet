// What a step of a simulated thread touches, and when the order of two steps matters.

pub type Mode = reads | writes

pub data Access { variable: Text, mode: Mode }

// One indivisible action of a thread. Its label has no say in what it conflicts with.
pub data Step { label: Text, accesses: List<Access> }

// Makes a step from the names of the variables that it reads and writes, which are separated by
// spaces or commas. Names that differ only in bytes that aren't UTF-8 may count as one, which can
// add a conflict but never hide one.
pub fn Step.parse(label: [u8], reads: [u8], writes: [u8]) -> Step {
  claim every access: Access {
    result.accesses.has(access)
      == (is_in_parts(access, reads.parts(','), :reads)
        or is_in_parts(access, writes.parts(','), :writes))
  }

  var accesses = List<Access>()
  add_accesses(edit accesses, reads, :reads)
  add_accesses(edit accesses, writes, :writes)
  Step { label: label.utf8_lossy(), accesses }
}

spec fn is_in_parts(access: Access, parts: [[u8]], mode: Mode) -> Bool {
  any part in parts { is_in_words(access, part.word_list(), mode) }
}

spec fn is_in_words(access: Access, words: [[u8]], mode: Mode) -> Bool {
  access.mode == mode and any word in words { word.utf8_lossy() == access.variable }
}

fn add_accesses(edit accesses: List<Access>, names: [u8], mode: Mode) {
  claim every it: Access {
    accesses.has(it) == ((old accesses).has(it) or is_in_parts(it, names.parts(','), mode))
  }

  for part in names.split(',') {
    invariant every it: Access {
      (accesses.has(it) or is_in_parts(it, _rest.remaining(), mode))
        == ((old accesses).has(it) or is_in_parts(it, names.parts(','), mode))
    }

    spec before = accesses
    for name in part.words() {
      invariant every it: Access {
        (accesses.has(it) or is_in_words(it, _rest.remaining(), mode))
          == (before.has(it) or is_in_words(it, part.word_list(), mode))
      }

      accesses.push_unique(Access { variable: name.utf8_lossy(), mode })
    }
  }
}

// Returns whether the order matters when two threads use one variable in these ways.
pub fn Mode.conflicts_with(self, other: Mode) -> Bool { self is :writes or other is :writes }

// Says that any variable which both steps touch is only read by both.
pub spec fn only_share_reads(first: Step, second: Step) -> Bool {
  every a in first.accesses {
    every b in second.accesses {
      if a.variable == b.variable { a.mode is :reads and b.mode is :reads }
    }
  }
}

// Returns whether two threads can take these steps in either order, with the same effect.
pub fn are_independent(first: Step, second: Step) -> Bool {
  claim result == only_share_reads(first, second)

  not first.accesses.any(a => {
    second.accesses.any(b => a.variable == b.variable and a.mode.conflicts_with(b.mode))
  })
}
