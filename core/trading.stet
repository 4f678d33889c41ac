// Writes the dominant key's pages to the output, and moves the pages in their way at the same time.
//
// A page that's in the way goes to the slot that the last of the key's pages was just copied from.
// Both that slot and the one that it leaves are then in the cache when they're written, which makes
// the move nearly free.

import parallel

import ./copying { is_copy }
import ./order { are_bounds }
import ./pages { Place }

// How many tasks share a wave's steps.
const halvings = 5
const task_count = 1 << halvings

// Copies `size` records from the start of a page to `target`. If the page has a slot, that runs
// from `source_start` to `source_end`. Those are equal if it doesn't, and say where tasks may
// divide.
pub data Step {
  place: Place,
  source_start: Size,
  source_end: Size,
  target: Size,
  size: Size,
  // Where the page starts that then moves to this one's slot, to clear the way for the next step.
  traded: Size?,
}

// Whether no step reads what an earlier one has written.
pub spec fn are_in_order(steps: [Step]) -> Bool {
  (every step in steps { step.is_sound() }) and every j in 0..steps.size {
    every i in 0..j {
      steps[i].target + steps[i].size <= steps[j].target
        and steps[i].source_end <= steps[j].source_start
    }
  }
}

spec fn Step.is_sound(self) -> Bool {
  @source_start <= @source_end
    and if @traded is some(start) { @target + @size <= start } else { true }
}

pub spec fn is_source(steps: [Step], at: Int) -> Bool {
  any step in steps { step.source_start <= at < step.source_end }
}

// Whether a step's copies have been made from `before`. `target` and `source` are the parts of the
// list that begin at `target_start` and `source_start`.
pub spec fn Step.is_done<T: Exact>(
  self,
  target: [T],
  target_start: Int,
  source: [T],
  source_start: Int,
  before: [T],
  lists: [List<T>],
) -> Bool {
  (match @place {
    :slot(_) => @size <= @source_end - @source_start
      and is_copy(target, @target - target_start, before, @source_start, @size)
    :outside(list, start) =>
      list < lists.size and is_copy(target, @target - target_start, lists[list], start, @size)
  })
    and if @traded is some(start) {
      is_copy(source, @source_start - source_start, before, start, @source_end - @source_start)
    } else {
      true
    }
}

// Plans the copying of the pages at `places` to the output between `bounds`. It returns none unless
// the pages that have slots are in order, and all on one side of the slots that will be written.
internal fn plan(places: [Place], bounds: [Int], page_size: Size) -> List<Step>? {
  require bounds.size == places.size + 1, page_size > 0
  proved require are_bounds(bounds)
  claim if result is some(steps) {
    steps.size == places.size
      and steps.size > 0
      and are_in_order(steps)
      and every k in 0..steps.size {
        steps[k].place == places[k]
          and steps[k].target == bounds[k]
          and steps[k].size == bounds[k + 1] - bounds[k]
          and steps[k].fits(page_size)
      }
  }

  first = try places.first_where(place => place is :slot(_))
  source_start = (try first.slot_number()) * page_size
  task_size = places.size.ceil_div(task_count)
  var steps = List<Step>(), source_end = source_start
  for number, place in places {
    invariant steps.size == number and are_in_order(steps),
      every step in steps { step.source_end <= source_end }
    invariant every k in 0..steps.size {
      steps[k].place == places[k]
        and steps[k].target == bounds[k]
        and steps[k].size == bounds[k + 1] - bounds[k]
        and steps[k].fits(page_size)
    }

    (target, size) = (bounds[number], bounds[number + 1] - bounds[number])
    :slot(slot) = place else {
      steps.push(Step { place, source_start: source_end, source_end, target, size, traded: none })
      continue
    }

    if slot * page_size < source_end { return none }
    source_end = slot * page_size + page_size
    task_end = min((number / task_size + 1) * task_size, places.size)
    traded = next_in_the_way(bounds[number + 1..task_end + 1], page_size)
    steps.push(Step { place, source_start: slot * page_size, source_end, target, size, traded })
  }

  if source_end <= bounds[0] or source_start >= bounds[places.size] { steps } else { none }
}

// Whether the step's source is its page's slot, and what it trades is a slot too.
pub spec fn Step.fits(self, page_size: Size) -> Bool {
  page_size > 0
    and match @place {
      :slot(slot) => @source_start == slot * page_size and @source_end == @source_start + page_size
      :outside(_, _) => @source_start == @source_end and @traded is none
    }
    and if @traded is some(start) { start / page_size * page_size == start } else { true }
}

// Returns the start of the slot that a task's next step is the first to reach, if no other task
// will. `bounds` are those of the steps that the task has left.
fn next_in_the_way(bounds: [Int], page_size: Size) -> Size? {
  require page_size > 0
  claim if result is some(start) {
    bounds.size > 0 and start >= bounds[0] and start / page_size * page_size == start
  }

  [next, after, ..] = bounds else return none
  start = next.ceil_div(page_size) * page_size
  if start < after and start + page_size <= bounds[bounds.size - 1] { start } else { none }
}

// Any other page that's in the way has to have been moved. `lists` has the pages that have no slot.
internal fn run<T: Plain>(steps: [Step], edit records: [T], lists: [List<T>]) {
  require steps.size > 0
  proved require are_in_order(steps)
  spec last = steps[steps.size - 1]
  claim every step in steps { step.is_done(records, 0, records, 0, old records, lists) }
  claim every at in 0..records.size {
    identical(records[at], (old records)[at])
      or steps[0].target <= at < last.target + last.size
      or is_source(steps, at)
  }

  (first, final) = (steps[0], steps[steps.size - 1])
  (target_start, target_end) = (first.target, final.target + final.size)
  (source_start, source_end) = (first.source_start, final.source_end)
  task = Task {
    size: steps.size.ceil_div(task_count),
    halvings_left: halvings,
    target_start,
    source_start,
  }

  before: ProofOnly<List<T>> = proof_only(records)
  if target_end <= source_start {
    task.run(
      steps,
      edit records[..source_start][target_start..target_end],
      edit records[source_start..source_end],
      lists,
      before,
    )
  } else {
    task.run(
      steps,
      edit records[source_end..][target_start - source_end..target_end - source_end],
      edit records[source_start..source_end],
      lists,
      before,
    )
  }
}

// How many steps a task takes, how often they may still be shared out, and where the parts of the
// list that some tasks edit begin.
type Task {
  size: Size,
  halvings_left: Int where 0 <= it <= halvings,
  target_start: Size,
  source_start: Size,
}

// Whether the steps can be taken on these parts of the list, which are still as they were.
spec fn Task.can_take<T: Exact>(
  self,
  steps: [Step],
  target: [T],
  source: [T],
  before: [T],
) -> Bool {
  are_in_order(steps)
    and is_copy(target, 0, before, @target_start, target.size)
    and is_copy(source, 0, before, @source_start, source.size)
}

// No parallel loop edits uneven parts of two lists, so this halves them both. The prover can't
// follow a `proved require` through `both_complete`, so its claims have a condition instead.
fn Task.run<T: Plain>(
  self,
  steps: [Step],
  edit target: [T],
  edit source: [T],
  lists: [List<T>],
  before: ProofOnly<List<T>>,
) {
  claim if @can_take(steps, old target, old source, before) {
    every step in steps {
      step.is_done(target, @target_start, source, @source_start, before, lists)
    }
  }

  claim every at in 0..source.size {
    identical(source[at], (old source)[at]) or is_source(steps, @source_start + at)
  }

  decreases @halvings_left

  middle = (steps.size.ceil_div(@size) / 2) * @size
  if @halvings_left == 0 or not (0 < middle < steps.size) {
    return @run_here(steps, edit target, edit source, lists, before)
  }

  (low, high) = (steps[..middle], steps[middle..])
  this = Task { ..self, halvings_left: @halvings_left - 1 }
  next = Task { ..this, target_start: high[0].target, source_start: high[0].source_start }
  (target_split, source_split) =
    (next.target_start - @target_start, next.source_start - @source_start)
  target.edit_split(target_split, (edit low_target, edit high_target) => {
    source.edit_split(source_split, (edit low_source, edit high_source) => {
      _ = parallel.both_complete(
        () => this.run(low, edit low_target, edit low_source, lists, before),
        () => next.run(high, edit high_target, edit high_source, lists, before),
      )
    })
  })
}

fn Task.run_here<T: Plain>(
  self,
  steps: [Step],
  edit target: [T],
  edit source: [T],
  lists: [List<T>],
  before: ProofOnly<List<T>>,
) {
  spec can_take_all = @can_take(steps, old target, old source, before)
  claim if can_take_all {
    every step in steps {
      step.is_done(target, @target_start, source, @source_start, before, lists)
    }
  }

  claim every at in 0..source.size {
    identical(source[at], (old source)[at]) or is_source(steps, @source_start + at)
  }

  for number, step in steps {
    invariant every at in 0..source.size {
      identical(source[at], (old source)[at]) or is_source(steps[..number], @source_start + at)
    }

    invariant if can_take_all {
      every at in 0..target.size {
        identical(target[at], (old target)[at])
          or (number > 0 and @target_start + at < steps[number - 1].target + steps[number - 1].size)
      }
    }

    @run_step(step, edit target, edit source, lists, before)
  }
}

// Whether all that a step reads is still as it was.
spec fn Task.is_untouched<T: Exact>(
  self,
  step: Step,
  target: [T],
  source: [T],
  before: [T],
) -> Bool {
  step.is_sound()
    and @target_start + target.size <= before.size
    and @source_start + source.size <= before.size
    and (every at in 0..source.size {
      @source_start + at < step.source_start or identical(source[at], before[@source_start + at])
    })
    and every at in 0..target.size {
      @target_start + at < step.target or identical(target[at], before[@target_start + at])
    }
}

inline fn Task.run_step<T: Plain>(
  self,
  step: Step,
  edit target: [T],
  edit source: [T],
  lists: [List<T>],
  _before: ProofOnly<List<T>>,
) {
  claim if @is_untouched(step, old target, old source, _before) {
    step.is_done(target, @target_start, source, @source_start, _before, lists)
  }

  claim every at in 0..source.size {
    identical(source[at], (old source)[at])
      or step.source_start <= @source_start + at < step.source_end
  }

  claim every at in 0..target.size {
    identical(target[at], (old target)[at])
      or step.target <= @target_start + at < step.target + step.size
  }

  edit slot = source[step.source_start - @source_start..step.source_end - @source_start]
  at = step.target - @target_start
  match step.place {
    :slot(_) => copying.copy_records(slot[..step.size], edit target[at..at + step.size])
    :outside(list, start) =>
      copying.copy_records(lists[list][start..start + step.size], edit target[at..at + step.size])
  }

  if step.traded is some(start) {
    copying.copy_records(
      target[start - @target_start..start - @target_start + slot.size],
      edit slot,
    )
  }
}
