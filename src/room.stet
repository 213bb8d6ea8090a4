// Works out the room that food takes in a pan.
import ./amounts { one }
import ./jobs { Bulk, Job, Mixture, TooLarge, Use }

const max_volume = 1_000_000_000_000 * one

// The room that an input takes. A share of a mixture is a share of all of its batches.
spec fn volume_of(input: Use, mixtures: [Mixture]) -> Int {
  match input.part {
    :ingredient(ingredient) => ingredient.amount.ticks * ingredient.unit_volume / one
    :mixture(id, share) =>
      (mixtures.get(id)?.bulk.volume else 0) * share.numerator / share.denominator
  }
}

spec fn undrained_volume(input: Use, mixtures: [Mixture]) -> Int {
  if input.role is :main | :medium { 0 } else { volume_of(input, mixtures) }
}

// A job needs room for all that goes into it, or twice that if it's whipped. Only draining frees
// any, and none of it comes out of what the food is drained into, or out of a topping.
pub spec fn is_sized(job: Job, mixtures: [Mixture]) -> Bool {
  growth = if job.instruction.verb == :whip { 2 } else { 1 }
  job.load == growth * job.inputs.sum(input => volume_of(input, mixtures))
    and (job.bulk.volume == job.load or job.instruction.verb == :drain)
    and job.bulk.volume >= job.inputs.sum(input => undrained_volume(input, mixtures))
}

fn bulk_of(input: Use, mixtures: [Mixture]) -> Bulk {
  bulk = match input.part {
    :ingredient(ingredient) => {
      volume = Int(i128(ingredient.amount.ticks) * ingredient.unit_volume / one)
      Bulk { volume, solids: volume }
    }
    :mixture(id, share) => Bulk {
      volume: share.part_of(mixtures[id].bulk.volume),
      solids: share.part_of(mixtures[id].bulk.solids),
    }
  }

  if input.role == :medium { Bulk { ..bulk, solids: 0 } } else { bulk }
}

pub fn add(edit bulk: Bulk, other: Bulk) {
  bulk.volume += other.volume
  bulk.solids += other.solids
  if bulk.volume > max_volume { fail TooLarge {} }
}

// Fills in a job's load and bulk.
pub fn measure(edit job: Job, mixtures: [Mixture]) {
  require job.bulk.volume == 0
  claim if succeeds {
    job == Job { ..old job, load: job.load, bulk: job.bulk } and is_sized(job, mixtures)
  }

  var after_draining: Size = 0
  for at, input in job.inputs {
    invariant job.bulk.volume == job.inputs[..at].sum(done => volume_of(done, mixtures))

    bulk = bulk_of(input, mixtures)
    add(edit job.bulk, bulk)
    after_draining += if input.role is :main | :medium { bulk.solids } else { bulk.volume }
  }

  if job.instruction.verb == :whip { add(edit job.bulk, job.bulk) }
  job.load = job.bulk.volume
  if job.instruction.verb == :drain { job.bulk.volume = after_draining }
}
