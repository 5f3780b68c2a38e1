// The orders that a search has yet to try, with those that have the fewest interruptions first.

// A point where a run doesn't take the first of the threads that it could. `step` and `rank` count
// from 0.
pub data Choice { step: Size, rank: Size }

// An order to try. At every step that has no choice, it takes the first thread that it could, which
// is never an interruption.
pub data Branch {
  choices: List<Choice> = [],
  interruptions: Size = 0,
  // A checksum of what the run that found this branch had seen by the last choice.
  fingerprint: u32 = 0,
}

// Says that a branch makes its parent's choices, and then one more.
pub spec fn Branch.extends(self, parent: Branch, step: Int, rank: Int) -> Bool {
  @choices.last() is some(last)
    and last.step == step
    and last.rank == rank
    and @choices == parent.choices + [last]
}

// A run's branches have as many interruptions as it has, or one more, so two queues are enough.
pub type Agenda {
  pub readonly max_runs: Int,
  // The number that each branch in `now` has.
  pub readonly interruptions: Size = 0,
  now: Deque<Branch>,
  later: Deque<Branch>,
  has_dropped: Bool = false,
  dropped: ProofOnly<List<Branch>> = proof_only([]),
  pub readonly taken: ProofOnly<Int> = proof_only(0),
}
  claim every branch in @now { branch.interruptions == @interruptions }
  claim every branch in @later { branch.interruptions == @interruptions + 1 }
  claim @has_dropped == (@dropped.size > 0) and @taken >= 0

  // The branches that come before a dropped one will use up all the runs.
  claim every branch in @dropped {
    spec ahead = @now.size + if branch.interruptions > @interruptions { @later.size } else { 0 }
    branch.interruptions >= @interruptions and @taken + ahead >= @max_runs
  }

// Makes an empty agenda, from which at most `max_runs` branches will be taken.
pub fn Agenda.new(max_runs: Int) -> Agenda { Agenda { max_runs, now: Deque(), later: Deque() } }

// Says that the agenda can't be done until this branch has been taken.
pub spec fn Agenda.owes(self, branch: Branch) -> Bool {
  @now.has(branch) or @later.has(branch) or @dropped.has(branch)
}

pub fn Agenda.add(edit self, take branch: Branch) {
  proved require @interruptions <= branch.interruptions <= @interruptions + 1
  claim every other: Branch {
    @owes(other) == ((old self).owes(other) or other == old branch)
  }

  edit queue = if branch.interruptions > @interruptions { @later } else { @now }

  // A branch behind this many others would never get its turn, so it needn't take up memory.
  if queue.size < @max_runs {
    queue.push_back(branch)
  } else {
    @has_dropped = true
    @dropped = proof_only(@dropped + [branch])
  }
}

pub fn Agenda.add_all(edit self, take branches: List<Branch>) {
  proved require every it in branches { @interruptions <= it.interruptions <= @interruptions + 1 }
  claim every other: Branch {
    @owes(other) == ((old self).owes(other) or (old branches).has(other))
  }

  for branch in take branches { @add(branch) }
}

// Returns whether every branch that was added has been taken.
pub fn Agenda.is_done(self) -> Bool {
  claim if result {
    every branch: Branch { not @owes(branch) }
  }

  @now.is_empty() and @later.is_empty() and not @has_dropped
}

pub fn Agenda.next(edit self) -> Branch {
  proved require not @is_done() and @taken < @max_runs
  claim every other: Branch { (old self).owes(other) == (other == result or @owes(other)) }
  claim result.interruptions == @interruptions and @taken == old @taken + 1

  // No branch with fewer interruptions is left behind, not even one that was dropped.
  claim every other: Branch {
    if @owes(other) { other.interruptions >= result.interruptions }
  }

  @taken = proof_only(@taken + 1)
  if @now.is_empty() {
    swap(edit @now, edit @later)
    @interruptions += 1
  }

  @now.pop_front() else panic("the agenda is done, or more than max_runs branches were taken")
}
