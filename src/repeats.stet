// Finds the streaks in a plan: steps in a row that do successive batches of one operation. A page
// replaces the later steps of a long one with "Repeat".
import ./fridge { Keeping }
import ./jobs { Job, Work }
import ./schedule { Step }
import ./shelf { Placement }
import ./step_facts { StepFacts }

const shortest_streak = 4
const printed_in_full = 2

// One step that says to do the `original` job again, for batches that are counted from 0.
pub data Repeat { original: Int, first_batch: Int, last_batch: Int }

pub fn Repeat.replaces(self, job: Int) -> Bool { job != @original }

// A step that could be part of a streak.
data Turn { job: Int, placement: Placement?, keeping: Keeping }

// Both jobs make the same food, from the same amounts and shares.
spec fn is_same_work(jobs: [Job], original: Int, index: Int) -> Bool {
  0 <= index < jobs.size
    and 0 <= original < jobs.size
    and jobs[index].inputs == jobs[original].inputs
    and jobs[index].makes == jobs[original].makes
}

pub spec fn are_faithful(repeats: Map<Int, Repeat>, jobs: [Job]) -> Bool {
  every index, repeat in repeats { is_same_work(jobs, repeat.original, index) }
}

// The page's steps in order, with none for each that can't be in a streak.
fn turns_in(jobs: [Job], steps: [Step], facts: [StepFacts]) -> List<Turn?> {
  var turns = List<Turn?>()
  for step in steps {
    match step.action {
      :cook(index, placement) => {
        reserves = facts[index].takings.any((_, taking) => taking.is_reserved)
        is_timed = jobs[index].wait_seconds() > 0 and not facts[index].ends_own_wait
        turn = Turn { job: index, placement, keeping: facts[index].keeping }
        turns.push(if reserves or is_timed { none } else { turn })
      }
      :end_wait(index, _) => if not facts[index].ends_own_wait { turns.push(none) }
      :heat_oven(_) | :turn_oven_off => turns.push(none)
    }
  }

  turns
}

// Whether `next` does the next batch of the same operation, in the same place. Only the last
// operation in a pan can follow itself there, and all of its batches make one mixture.
fn follows(jobs: [Job], turn: Turn, next: Turn) -> Bool {
  jobs[next.job].makes == jobs[turn.job].makes
    and jobs[next.job].batch == jobs[turn.job].batch + 1
    and next.placement?.vessel == turn.placement?.vessel
}

// Whether a cook who repeated `original` would use, move, wash and keep cold just what `turn` does.
// Otherwise the amounts wouldn't add up, or a bowl would be overfilled, or washed with food in it.
fn is_alike(jobs: [Job], original: Turn, turn: Turn) -> Bool {
  jobs[turn.job].inputs == jobs[original.job].inputs
    and turn.placement == original.placement
    and turn.keeping == original.keeping
}

// The longest row of batches at the start of `turns` that are all like the second, but the first.
fn leading_streak(jobs: [Job], turns: [Turn?]) -> List<Turn> {
  claim every at in 1..result.size { is_same_work(jobs, result[1].job, result[at].job) }

  var streak = List<Turn>()
  for candidate in turns {
    turn = candidate else break
    if streak.last() is some(last) and not follows(jobs, last, turn) { break }
    if streak.get(printed_in_full - 1) is some(original) and not is_alike(jobs, original, turn) {
      break
    }

    streak.push(turn)
  }

  streak
}

// Returns the "Repeat" step for each job that one points to or replaces.
pub fn find(work: Work, steps: [Step], facts: [StepFacts]) -> Map<Int, Repeat> {
  claim are_faithful(result, work.jobs)

  turns = turns_in(work.jobs, steps, facts)
  var repeats = Map<Int, Repeat>(), at = 0
  while at < turns.size {
    invariant are_faithful(repeats, work.jobs)

    streak = leading_streak(work.jobs, turns[at..])
    if streak.size < shortest_streak {
      at += 1
      continue
    }

    repeat = Repeat {
      original: streak[printed_in_full - 1].job,
      first_batch: work.jobs[streak[printed_in_full].job].batch,
      last_batch: work.jobs[streak[streak.size - 1].job].batch,
    }

    for turn in streak[printed_in_full - 1..] { repeats[turn.job] = repeat }

    at += streak.size
  }

  repeats
}
