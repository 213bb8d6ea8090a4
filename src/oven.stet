// The rules for heating the oven and turning it off. The check is proved to pass exactly when they
// hold, and knows nothing about how the steps were planned.
import ./jobs { Job }
import ./schedule { Step }

const ten_minutes = 600
const an_hour = 3600

spec fn is_baked(jobs: [Job], index: Int) -> Bool {
  jobs.get(index) is some(job) and job.instruction.verb.style.station == :oven
}

spec fn puts_in(jobs: [Job], step: Step) -> Bool {
  step.action is :cook(index, _) and is_baked(jobs, index)
}

spec fn takes_out(jobs: [Job], step: Step) -> Bool {
  step.action is :end_wait(index, _) and is_baked(jobs, index)
}

spec fn sets_oven(step: Step) -> Bool { step.action is :heat_oven(_) | :turn_oven_off }

spec fn dishes_inside(jobs: [Job], done: [Step]) -> Int {
  done.count(step => puts_in(jobs, step)) - done.count(step => takes_out(jobs, step))
}

// The oven was last set to the job's temperature, in time for this step, and not turned off since.
spec fn is_hot(done: [Step], step: Step, job: Job) -> Bool {
  set = done.find_last_where(earlier => sets_oven(earlier)) else return false
  done[set].action is :heat_oven(celsius)
    and job.instruction.celsius == celsius
    and step.start - done[set].end >= ten_minutes
}

// The oven was turned off as the dish before came out, just if it then stood empty for over an
// hour.
spec fn is_off_for_long_gap(jobs: [Job], done: [Step], step: Step) -> Bool {
  out = done.find_last_where(earlier => takes_out(jobs, earlier)) else return true
  was_turned_off = done.get(out + 1)?.action is some(:turn_oven_off)
  dishes_inside(jobs, done) > 0 or was_turned_off == (step.start - done[out].end > an_hour)
}

spec fn can_follow(jobs: [Job], done: [Step], step: Step) -> Bool {
  match step.action {
    :cook(index, _) if is_baked(jobs, index) =>
      is_hot(done, step, jobs[index]) and is_off_for_long_gap(jobs, done, step)
    :heat_oven(_) => dishes_inside(jobs, done) == 0
    :turn_oven_off =>
      dishes_inside(jobs, done) == 0 and done.last() is some(last) and takes_out(jobs, last)
    else => true
  }
}

// Food only goes into an oven that's at its temperature, which stays so until the food is out. The
// oven isn't left on and empty for over an hour between dishes.
pub spec fn is_used_well(jobs: [Job], steps: [Step]) -> Bool {
  every at in 0..steps.size { can_follow(jobs, steps[..at], steps[at]) }
}

pub fn check(jobs: [Job], steps: [Step]) -> Bool {
  claim result == is_used_well(jobs, steps)

  var dishes = 0, last_set: Int? = none, last_out: Int? = none
  for at, step in steps {
    invariant dishes == dishes_inside(jobs, steps[..at])
    invariant last_set == steps[..at].find_last_where(earlier => sets_oven(earlier))
    invariant last_out == steps[..at].find_last_where(earlier => takes_out(jobs, earlier))

    match step.action {
      :cook(index, _) => {
        told = jobs[index].instruction
        if told.verb.style.station != :oven { continue }
        set = steps[last_set else return false]
        :heat_oven(celsius) = set.action else return false
        if told.celsius != celsius or step.start - set.end < ten_minutes { return false }
        if dishes <= 0 and last_out is some(out) {
          is_long_gap = step.start - steps[out].end > an_hour
          if is_long_gap != (steps[out + 1].action is :turn_oven_off) { return false }
        }

        dishes += 1
      }
      :end_wait(index, _) => if jobs[index].instruction.verb.style.station == :oven {
        dishes -= 1
        last_out = at
      }
      :heat_oven(_) | :turn_oven_off => {
        if dishes != 0 { return false }
        if step.action is :turn_oven_off and last_out != at - 1 { return false }
        last_set = at
      }
    }
  }

  true
}
