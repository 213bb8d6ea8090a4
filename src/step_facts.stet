// What a job's step has to say because of the steps around it. Finding repeats and writing the
// method both go by these facts, so they can't disagree about what a repeated step says.
import ./fridge { Keeping }
import ./jobs { Job, Work }
import ./recipe { Role }
import ./schedule { Step }

// One use of a mixture, which may be its first or its last. A step that leaves some for other work,
// and not just for its own later batches, says to reserve it.
pub data Taking { mixture: Int, is_first: Bool, is_last: Bool, is_reserved: Bool }

pub data StepFacts {
  takings: Map<Int, Taking> = Map(),  // By position among the job's inputs.
  keeping: Keeping,

  // Its wait ends with nothing else done meanwhile, and so within this step. Any other wait is
  // ended by a later step, which mentions this one's time.
  ends_own_wait: Bool = false,
}

// How many times each mixture is used in all, and has been so far.
data Tally { in_all: List<Int>, so_far: List<Int> }

// A job may use a mixture twice, so its inputs are taken as they're printed, role by role.
fn Tally.takings_of(edit self, job: Job) -> Map<Int, Taking> {
  var uses = List<(Role, Int, Int)>(), takings = Map<Int, Taking>()
  for at, input in job.inputs {
    if input.part is :mixture(id, _) { uses.push((input.role, at, id)) }
  }

  uses.sort_by(((role, _, _)) => Int(role))
  for (_, at, mixture) in uses {
    @so_far[mixture] += 1
    is_last = @so_far[mixture] == @in_all[mixture]
    takings[at] = Taking {
      mixture,
      is_first: @so_far[mixture] == 1,
      is_last,
      is_reserved: not is_last and job.batch == job.batches - 1,
    }
  }

  takings
}

pub fn by_job(work: Work, steps: [Step]) -> List<StepFacts> {
  var facts = fridge.keepings(work, steps).map(keeping => StepFacts { keeping })
  var tally = Tally { in_all: work.use_counts(), so_far: List.filled(work.mixtures.size, 0) }
  for at, step in steps {
    :cook(index, _) = step.action else continue
    facts[index].takings = tally.takings_of(work.jobs[index])
    facts[index].ends_own_wait =
      steps.get(at + 1)?.action is some(:end_wait(ended, _)) and ended == index
  }

  facts
}
