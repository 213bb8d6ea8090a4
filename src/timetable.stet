// The rules for when a plan's steps are done. Each check is proved to pass exactly when its rule
// holds, and knows nothing about how the steps were planned.
import ./jobs { Job }
import ./schedule { Step }

pub spec fn begins(step: Step, job: Int) -> Bool { step.action is :cook(index, _) and index == job }

pub spec fn ends(step: Step, job: Int) -> Bool {
  step.action is :end_wait(index, _) and index == job
}

// No job is left out or repeated, and nor is the end of its wait, if it has one.
pub spec fn each_job_done_once(jobs: [Job], steps: [Step]) -> Bool {
  every index, job in jobs {
    steps.count(step => begins(step, index)) == 1
      and steps.count(step => ends(step, index))
        == if job.instruction.verb.style.waits { 1 } else { 0 }
  }
}

// A step lasts long enough for its job, and for any emptying and washing that come first.
spec fn is_long_enough(jobs: [Job], step: Step) -> Bool {
  :cook(index, placement) = step.action else return step.start <= step.end
  chores = if placement is some(place) { schedule.chore_seconds(place) } else { 0 }
  0 <= index < jobs.size
    and step.start <= step.end
    and step.start + chores + jobs[index].work_seconds() <= step.end
}

// There's one cook, who finishes each step before starting the next.
pub spec fn one_step_at_a_time(jobs: [Job], steps: [Step]) -> Bool {
  every at, step in steps {
    is_long_enough(jobs, step) and (at == 0 or steps[at - 1].end <= step.start)
  }
}

spec fn is_on_heat(job: Job) -> Bool { job.instruction.verb.style.station is :hob | :oven }

// When the time is up for a wait that this step began.
spec fn due(job: Job, step: Step) -> Int { step.end + (job.instruction.seconds else 0) }

// Whether the step at `at`, which ends a job's wait, comes when it should and names the right pan.
spec fn is_on_time(jobs: [Job], steps: [Step], at: Int) -> Bool {
  step = steps.get(at) else return false
  :end_wait(index, vessel) = step.action else return true
  job = jobs.get(index) else return false
  begun = steps[..at].find_where(earlier => begins(earlier, index)) else return false
  steps[begun].action is :cook(_, some(place))
    and place.vessel == vessel
    and if is_on_heat(job) {
      step.start == due(job, steps[begun])
    } else {
      step.start >= due(job, steps[begun])
    }
}

// No wait is cut short, and what's on the hob or in the oven comes off it on the second.
pub spec fn waits_end_on_time(jobs: [Job], steps: [Step]) -> Bool {
  every at in 0..steps.size { is_on_time(jobs, steps, at) }
}

pub spec fn is_followed(jobs: [Job], steps: [Step]) -> Bool {
  each_job_done_once(jobs, steps)
    and one_step_at_a_time(jobs, steps)
    and waits_end_on_time(jobs, steps)
}

// The cook is never in the middle of something else, or not yet back, when a pan's time is up.
pub proof fn nothing_burns(jobs: [Job], steps: [Step], begun: Size, index: Size) {
  require is_followed(jobs, steps)
  require begun < steps.size and index < jobs.size and begins(steps[begun], index)
  require jobs[index].instruction.verb.style.waits and is_on_heat(jobs[index])
  claim any step in steps {
    ends(step, index) and step.start == due(jobs[index], steps[begun])
  }

  claim every step in steps { not step.start < due(jobs[index], steps[begun]) < step.end }

  ended = steps.find_where(step => ends(step, index)) else return
  prove is_on_time(jobs, steps, ended)
  first = steps[..ended].find_where(step => begins(step, index)) else return
  prove first == begun by { begun_once(steps, index, first, begun) }
  prove every at in 0..steps.size { not steps[at].start < steps[ended].start < steps[at].end } by {
    if at < ended { in_turn(jobs, steps, at, ended) }
  }
}

proof fn begun_once(steps: [Step], index: Int, a: Int, b: Int) {
  require steps.count(step => begins(step, index)) == 1
  require 0 <= a < steps.size
    and 0 <= b < steps.size
    and begins(steps[a], index)
    and begins(steps[b], index)
  claim a == b
}

proof fn in_turn(jobs: [Job], steps: [Step], earlier: Int, later: Int) {
  require one_step_at_a_time(jobs, steps) and 0 <= earlier < later < steps.size
  claim steps[earlier].start <= steps[earlier].end <= steps[later].start

  if earlier + 1 < later { in_turn(jobs, steps, earlier, later - 1) }
}

fn does_each_job_once(jobs: [Job], steps: [Step]) -> Bool {
  claim result == each_job_done_once(jobs, steps)

  var begun = List.filled(jobs.size, 0), ended = List.filled(jobs.size, 0)
  for at, step in steps {
    invariant every index in 0..jobs.size {
      begun[index] == steps[..at].count(done => begins(done, index))
        and ended[index] == steps[..at].count(done => ends(done, index))
    }

    match step.action {
      :cook(index, _) => begun[index] += 1
      :end_wait(index, _) => ended[index] += 1
      :heat_oven(_) | :turn_oven_off => {}
    }
  }

  every index, job in jobs {
    begun[index] == 1 and ended[index] == if job.instruction.verb.style.waits { 1 } else { 0 }
  }
}

fn takes_steps_in_turn(jobs: [Job], steps: [Step]) -> Bool {
  claim result == one_step_at_a_time(jobs, steps)

  for at, step in steps {
    if step.end < step.start or (at > 0 and step.start < steps[at - 1].end) { return false }
    :cook(index, placement) = step.action else continue
    needed = jobs[index].work_seconds() + (placement.map(schedule.chore_seconds) else 0)
    if step.end - step.start < needed { return false }
  }

  true
}

fn ends_waits_on_time(jobs: [Job], steps: [Step]) -> Bool {
  claim result == waits_end_on_time(jobs, steps)

  var begun_at = List<Int?>.filled(jobs.size, none)
  for at, step in steps {
    invariant every index in 0..jobs.size {
      begun_at[index] == steps[..at].find_where(earlier => begins(earlier, index))
    }

    match step.action {
      :cook(index, _) => if begun_at[index] is none { begun_at[index] = at }
      :end_wait(index, vessel) => {
        first = steps[begun_at[index] else return false]
        :cook(_, some(place)) = first.action else return false
        instruction = jobs[index].instruction
        overrun = step.start - first.end - (instruction.seconds else 0)
        if place.vessel != vessel or overrun < 0 { return false }
        if overrun > 0 and instruction.verb.style.is_heated() { return false }
      }
      :heat_oven(_) | :turn_oven_off => {}
    }
  }

  true
}

pub fn check(jobs: [Job], steps: [Step]) -> Bool {
  claim result == is_followed(jobs, steps)

  does_each_job_once(jobs, steps)
    and takes_steps_in_turn(jobs, steps)
    and ends_waits_on_time(jobs, steps)
}
