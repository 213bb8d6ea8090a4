// Finds the chilled and marinated batches that stay in the fridge after their time is up.
import ./jobs { Job, Use, Work }
import ./schedule { Step }
import ./timetable { begins }

const an_hour = 3600

// Whether a job's step says to keep in the fridge what it moves out of its vessel, and its own
// batch.
pub data Keeping { moved: Bool = false, made: Bool = false }

spec fn is_among(inputs: [Use], mixture: Int) -> Bool {
  any input in inputs { input.part is :mixture(id, _) and id == mixture }
}

spec fn is_used_after(jobs: [Job], steps: [Step], mixture: Int, time: Int) -> Bool {
  any step in steps {
    step.action is :cook(index, _)
      and jobs.get(index) is some(job)
      and is_among(job.inputs, mixture)
      and step.start > time
  }
}

// The step chills or marinates a batch, and some of that is still there over an hour after
// its time is up. Any step that uses the mixture may take its share from this batch.
spec fn is_left_long(jobs: [Job], steps: [Step], step: Step) -> Bool {
  :cook(index, _) = step.action else return false
  job = jobs.get(index) else return false
  job.instruction.verb is :chill | :marinate
    and is_used_after(jobs, steps, job.makes, step.end + (job.instruction.seconds else 0) + 3600)
}

spec fn is_later(last_uses: Map<Int, Int>, mixture: Int, time: Int) -> Bool {
  last_uses.get(mixture) is some(last) and last > time
}

fn note_uses(edit last_uses: Map<Int, Int>, job: Job, start: Int) {
  claim every mixture: Int, time: Int {
    is_later(last_uses, mixture, time)
      == (is_later(old last_uses, mixture, time)
        or (is_among(job.inputs, mixture) and start > time))
  }

  for input in job.inputs {
    :mixture(id, _) = input.part else continue
    last_uses[id] = max(start, last_uses.get(id) else start)
  }
}

// When the last step that uses each mixture begins.
fn last_uses_in(jobs: [Job], steps: [Step]) -> Map<Int, Int> {
  claim every mixture: Int, time: Int {
    is_later(result, mixture, time) == is_used_after(jobs, steps, mixture, time)
  }

  var last_uses = Map<Int, Int>()
  for step in steps {
    if step.action is :cook(index, _) { note_uses(edit last_uses, jobs[index], step.start) }
  }

  last_uses
}

// The jobs whose batches stay in the fridge.
fn cold_batches(jobs: [Job], steps: [Step]) -> Set<Int> {
  claim every index: Int {
    result.has(index)
      == any step in steps { begins(step, index) and is_left_long(jobs, steps, step) }
  }

  last_uses = last_uses_in(jobs, steps)
  var cold = Set<Int>()
  for at, step in steps {
    invariant every index: Int {
      cold.has(index)
        == any done in steps[..at] { begins(done, index) and is_left_long(jobs, steps, done) }
    }

    :cook(index, _) = step.action else continue
    job = jobs[index]
    if job.instruction.verb.style.station != :fridge { continue }
    limit = step.end + job.wait_seconds() + an_hour
    prove is_left_long(jobs, steps, step) == is_later(last_uses, job.makes, limit)
    if last_uses[job.makes] > limit { cold.add(index) }
  }

  cold
}

// Returns what's kept cold, by job.
pub fn keepings(work: Work, steps: [Step]) -> List<Keeping> {
  cold = cold_batches(work.jobs, steps)
  var found = List.filled(work.jobs.size, Keeping {})
  var kept_in = Map<Int, Int>()  // The mixture that each vessel was last given a cold batch of.
  for step in steps {
    :cook(index, some(place)) = step.action else continue
    kept = kept_in.swap_remove(place.vessel)
    if place.clearing is some(clearing) and kept == clearing.mixture {
      found[index].moved = true
      if clearing.to is :vessel(to, _) { kept_in[to] = clearing.mixture }
    }

    if cold.has(index) {
      found[index].made = true
      kept_in[place.vessel] = work.jobs[index].makes
    }
  }

  found
}
