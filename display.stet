// Writes results as text, for a terminal.

import unicode
import ./exercise { Problem }
import ./report { Failure, Limit, Report, Visit }
import ./timeline { Event, Timeline }
import ./traps { max_trap_states }

pub fn report_text(report: Report) -> Text {
  forever = if report.ignores_livelocks {
    "No livelocks were looked for, since the exercise is meant to run for ever.\n"
  } else {
    ""
  }

  "{verdict_text(report)}{visit_text(report)}{forever}"
}

fn visit_text(report: Report) -> Text {
  states = report.states.with_noun("state")
  trap = if report.runs_forever { "stuck state" } else { "livelock" }
  match report.visit {
    :not_made => ""
    :complete => "The visit was complete, with {states}.\n"
    :stopped_by_max_states => "max_states stopped the visit, after {states}.\n"
    :stopped_by_max_steps => "max_steps stopped the visit, after {states}.\n"
    :livelock_too_large => "The visit of {states} found a {trap} that's too large to show, since "
      + "it can reach over {max_trap_states.with_commas()} of them.\n"
  }
}

fn verdict_text(report: Report) -> Text {
  runs = report.runs.with_noun("run")
  orders = report.orders_passed.with_noun("order")
  extra_runs = report.extra_runs.with_noun("extra run")
  extra_line = if report.extra_runs == 0 { "" } else { "No failure turned up in {extra_runs}.\n" }
  match report.verdict {
    :correct(basis) => {
      grounds = match basis {
        :every_order => "Every order was tried."
        :reads_and_writes => "This verdict rests on the steps' reads and writes being complete."
        :every_state => "Every state was visited."
      }

      "Correct: no order fails. {orders} passed, in {runs}.\n{extra_line}{grounds}\n"
    }

    :cut_short(limit) => {
      doubt = if report.extra_runs_tried_every_order {
        ". The extra runs tried every order, but the search itself was cut short."
      } else {
        ", but others weren't tried and may fail."
      }

      "Cut short: {orders} passed, in {runs}{doubt}\n{extra_line}{advice(limit, report.visit)}\n"
    }

    :failure(failure) => {
      fewest = if failure.has_fewest_interruptions {
        "No failing schedule has fewer interruptions."
      } else {
        "A limit was reached, so a schedule with fewer interruptions may fail too."
      }

      hint = if failure.was_missed_by_skipping {
        "Skipping orders missed this failure, so some step probably leaves a shared variable out "
          + "of its reads and writes.\n"
      } else {
        ""
      }

      all_runs = if report.extra_runs == 0 { runs } else { "{runs} and {extra_runs}" }
      "{timeline_text(failure.timeline)}\n{bystanders_text(failure)}"
        + "The search took {all_runs}. {fewest}\n{hint}"
    }
  }
}

fn advice(limit: Limit, visit: Visit) -> Text {
  for_runs = match limit {
    :max_runs => "max_runs, or make the exercise smaller."
    :max_steps => "max_steps. If a thread waits in a loop, describe it as blocked instead."
  }

  match visit {
    :not_made | :complete | :stopped_by_max_steps => "Raise {for_runs}"
    :stopped_by_max_states => "Raise max_states. If that isn't enough, raise {for_runs}"
    :livelock_too_large => "Make the exercise smaller."
  }
}

fn bystanders_text(failure: Failure) -> Text {
  if failure.threads_left_out.is_empty() { return "" }

  threads = listed(failure.threads_left_out)
  "Bystanders left out: {threads} ({failure.steps_left_out.with_noun("step")})\n"
}

fn listed(threads: [Int]) -> Text { threads.map(thread => "{thread}").join(" ") }

pub fn timeline_text(timeline: Timeline) -> Text {
  headline = match timeline.ending {
    :unfinished => "Unfinished: some thread can still move."
    :passed => "Passed: every thread finished, and no check failed."
    :failed_check("") => "Failed check: (empty message; a check that passes returns NULL)"
    :failed_check(message) => "Failed check: {message}"
    :deadlock => "Deadlock: every thread that hasn't finished is blocked."
    :livelock => "Livelock: some thread can still move, but the exercise can never finish."
    :stuck(threads) => "Stuck: these threads are blocked for good: {listed(threads)}"
  }

  steps = listed(timeline.schedule)
  schedule = if steps.is_empty() { "empty" } else { steps }
  interruptions = timeline.interruptions.with_noun("interruption")
  "{headline}\nSchedule: {schedule} ({interruptions})\n{steps_table(timeline)}"
}

fn steps_table(timeline: Timeline) -> Text {
  all_events = timeline.events + timeline.waiting
  if all_events.is_empty() { return "" }

  threads = Set.of(all_events.map(event => event.thread)).keys().sorted()
  var rows: List<List<Text>> = [["step"] + threads.map(thread => "thread {thread}") + ["accesses"]]
  for at, event in timeline.events {
    if event.is_interruption and timeline.events.get(at - 1) is some(previous) {
      rows.push(row("", threads, previous.thread, "(interrupted)", ""))
    }

    rows.push(row("{at + 1}", threads, event.thread, label(event), accesses(event)))
  }

  for event in timeline.waiting {
    status = if event.is_spinning { "spinning" } else { "blocked" }
    rows.push(row("", threads, event.thread, "{label(event)} ({status})", accesses(event)))
  }

  table_text = unicode.format_table(rows, [:right])
  has_marks = all_events.any(event => not event.conflicts.is_empty())
  legend = "\n! Another thread touches this variable too, and at least one of the two writes it.\n"
  "\n{table_text}{if has_marks { legend } else { "" }}"
}

fn row(number: Str, threads: [Int], thread: Int, cell: Str, accesses: Str) -> List<Text> {
  var cells: List<Text> = [number]
  for column in threads {
    cells.push(if column == thread { cell } else { "" })
  }

  cells.push(accesses)
  cells
}

// A step with no label still has to show in its thread's column.
fn label(event: Event) -> Text {
  if event.step.label.is_blank() { "step" } else { on_one_line(event.step.label) }
}

// A label may have been pasted from source code.
fn on_one_line(text: Str) -> Text {
  text.replace("\t", " ").replace("\r", " ").replace("\n", " ")
}

fn accesses(event: Event) -> Text {
  event.step.accesses
    .map(access => {
      mark = if event.conflicts.has(access) { " !" } else { "" }
      "{access.mode.name} {access.variable}{mark}"
    })
    .join(", ")
}

pub fn problem_text(problem: Problem) -> Text {
  message: Text = match problem {
    :no_threads => "The exercise needs at least one thread."
    :bad_limit(:runs) =>
      "max_runs and max_steps have to be at least 1, and max_extra_runs at least 0."
    :bad_limit(:visit) => "max_states has to be at least 0."
    :not_repeatable => "The same schedule went two different ways. Reset has to restore all of the "
      + "exercise's state, and nothing else may affect it."
    :hidden_access(it) => "Thread {it.thread}'s step \"{on_one_line(it.label)}\" changed or "
      + "blocked thread {it.other_thread}'s next step \"{on_one_line(it.other_label)}\". They "
      + "share a variable that isn't in their reads and writes."
    :cannot_step(choice) => "Thread {choice.thread} can't take step {choice.position + 1}, "
      + "since it's blocked, has finished or doesn't exist."
    :reset_differs(offset) => "Two resets left different bytes in the state, first at offset "
      + "{offset}. Reset has to set every byte, including any padding."
    :hidden_state => "The exercise did different things when its state had the same bytes. "
      + "state_size has to cover everything that affects a run, including each thread's place."
  }

  "{message}\n"
}
