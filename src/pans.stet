// The rules for what goes into each bowl and pan. The check is proved to pass exactly when they
// hold, and keeps its own account of each vessel, so a slip in the shelf's can't overfill one.
//
// It goes by what was last put in a vessel, and takes nothing off for a share that's been used.
// That anything else has left by then is the ledger's rule.
import ./cookware { Vessel }
import ./jobs { Job }
import ./schedule { Step }
import ./shelf { Clearing }
import ./verbs

// `is_waiting` means that it's still simmering, baking, chilling or resting.
spec data Held { mixture: Int?, volume: Int, is_waiting: Bool }

// What's in a vessel once `moved` is tipped into it. The batches of one mixture add up.
spec fn stored(there: Held, moved: Held) -> Held {
  Held {
    ..moved,
    volume: moved.volume + if there.mixture == moved.mixture { there.volume } else { 0 },
  }
}

// What's in a vessel after some steps.
spec fn held(jobs: [Job], steps: [Step], vessel: Int) -> Held {
  last = steps.last() else return Held { mixture: none, volume: 0, is_waiting: false }
  earlier = steps[..steps.size - 1]
  before = held(jobs, earlier, vessel)
  match last.action {
    :cook(index, some(place)) if place.vessel == vessel => {
      job = jobs.get(index) else return before
      Held {
        mixture: job.makes,
        volume: job.bulk.volume,
        is_waiting: job.instruction.verb.style.waits,
      }
    }
    :cook(_, some(place)) if place.clearing?.to is some(:vessel(to, _)) and to == vessel =>
      stored(before, held(jobs, earlier, place.vessel))
    :end_wait(_, ended) if ended == vessel => Held { ..before, is_waiting: false }
    else => before
  }
}

// The job fits in the vessel and in any batch that the recipe asks for. The vessel is of the kind
// that the recipe names, if it does, and can go on the hob or in the oven, if it has to.
// Nothing is blended, whisked, beaten or whipped in ovenware unless the recipe names it.
spec fn suits(vessel: Vessel, job: Job) -> Bool {
  told = job.instruction
  job.load <= vessel.capacity
    and job.load <= (told.batch_limit else job.load)
    and vessel.kind == (told.cookware else vessel.kind)
    and (told.verb.style.station != :hob or vessel.kind.suits_hob)
    and (told.verb.style.station != :oven or vessel.kind.suits_oven)
    and (told.verb is not :blend | :whisk | :beat | :whip
      or told.cookware is not none
      or vessel.kind is :bowl | :saucepan | :frying_pan)
}

// What's moved out of a vessel is really there, has finished cooking, and fits where it's going.
spec fn can_move(
  jobs: [Job],
  kitchen: [Vessel],
  done: [Step],
  from: Int,
  clearing: Clearing,
) -> Bool {
  moved = held(jobs, done, from)
  if moved.mixture != clearing.mixture or moved.is_waiting { return false }
  :vessel(to, _) = clearing.to else return true
  vessel = kitchen.get(to) else return false
  there = held(jobs, done, to)
  to != from and not there.is_waiting and stored(there, moved).volume <= vessel.capacity
}

// The job puts something into or onto food that's in a vessel, so the result is in a vessel too.
spec fn adds_to_vessel(jobs: [Job], kitchen: [Vessel], done: [Step], job: Job) -> Bool {
  job.instruction.verb != :serve and any input in job.inputs, vessel in 0..kitchen.size {
    input.role.is_target
      and input.part is :mixture(id, _)
      and held(jobs, done, vessel).mixture == id
  }
}

spec fn can_follow(jobs: [Job], kitchen: [Vessel], done: [Step], step: Step) -> Bool {
  :cook(index, placement) = step.action else return true
  job = jobs.get(index) else return false

  // Otherwise a job could get past every rule about vessels by having none.
  place = placement
    else return job.instruction.verb.style is :cutting | :handling
      and not adds_to_vessel(jobs, kitchen, done, job)

  vessel = kitchen.get(place.vessel) else return false
  suits(vessel, job)
    and if place.clearing is some(clearing) {
      can_move(jobs, kitchen, done, place.vessel, clearing)
    } else {
      true
    }
}

// No bowl or pan is overfilled, whether food is worked on in it or stored there, or is misused.
pub spec fn everything_fits(jobs: [Job], kitchen: [Vessel], steps: [Step]) -> Bool {
  every at in 0..steps.size { can_follow(jobs, kitchen, steps[..at], steps[at]) }
}

data Contents { mixture: Int? = none, volume: Int = 0, is_waiting: Bool = false }

spec fn is_record_of(contents: Contents, truth: Held) -> Bool {
  contents.mixture == truth.mixture
    and contents.volume == truth.volume
    and contents.is_waiting == truth.is_waiting
}

fn can_take(vessel: Vessel, job: Job) -> Bool {
  claim result == suits(vessel, job)

  instruction = job.instruction
  if instruction.batch_limit is some(most) and job.load > most { return false }
  if instruction.cookware is some(kind) and kind != vessel.kind { return false }
  if instruction.verb.style.is_heated() and not instruction.verb.style.allows(vessel.kind) {
    return false
  }

  if instruction.avoids(vessel.kind) { return false }
  job.load <= vessel.capacity
}

fn has_target_in(contents: [Contents], job: Job) -> Bool {
  job.inputs.any(input => {
    input.role.is_target
      and input.part is :mixture(id, _)
      and contents.any(there => there.mixture == id)
  })
}

pub fn check(jobs: [Job], kitchen: [Vessel], steps: [Step]) -> Bool {
  claim result == everything_fits(jobs, kitchen, steps)

  var contents = List.filled(kitchen.size, Contents {})
  for at, step in steps {
    invariant every vessel in 0..kitchen.size {
      is_record_of(contents[vessel], held(jobs, steps[..at], vessel))
    }

    match step.action {
      :cook(index, none) => {
        verb = jobs[index].instruction.verb
        if not verbs.kinds_for(verb.style).is_empty() { return false }
        if verb != :serve and has_target_in(contents, jobs[index]) { return false }
      }
      :cook(index, some(place)) => {
        job = jobs[index]
        if not can_take(kitchen[place.vessel], job) { return false }
        if place.clearing is some(clearing) {
          moved = contents[place.vessel]
          if moved.mixture != clearing.mixture or moved.is_waiting { return false }
          if clearing.to is :vessel(to, _) {
            there = contents[to]
            volume = moved.volume + if there.mixture == moved.mixture { there.volume } else { 0 }
            if to == place.vessel or there.is_waiting or volume > kitchen[to].capacity {
              return false
            }

            contents[to] = Contents { ..moved, volume }
          }
        }

        is_waiting = job.instruction.verb.style.waits
        contents[place.vessel] = Contents {
          mixture: job.makes,
          volume: job.bulk.volume,
          is_waiting,
        }
      }
      :end_wait(_, vessel) => contents[vessel].is_waiting = false
      :heat_oven(_) | :turn_oven_off => {}
    }
  }

  true
}
