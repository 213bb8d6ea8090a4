// What becomes of each mixture in a plan. The steps are turned into a record for the ledger, and
// it's proved that if the record follows the ledger's rules, then the steps themselves follow
// these.
import ./jobs { Job, TooLarge, Use, Work }
import ./ledger { Event, Whole, batches_made, is_allowed, last_put, parts_used }
import ./schedule { Step }

// Shares are counted in parts, so they add up only if each is a whole number of those.
spec fn is_whole_parts(input: Use, wholes: [Whole]) -> Bool {
  :mixture(id, share) = input.part else return true
  wholes.get(id) is some(whole) and whole.parts % share.denominator == 0
}

spec fn is_served(jobs: [Job], mixture: Int) -> Bool {
  jobs.any(job => job.makes == mixture and job.instruction.verb == :serve)
}

// `wholes` is true of these jobs. The served dish has no parts, since nothing uses it.
spec fn are_wholes_of(jobs: [Job], wholes: [Whole]) -> Bool {
  (every mixture, whole in wholes {
    whole.batches == jobs.count(job => job.makes == mixture)
      and whole.parts >= 0
      and (whole.parts == 0) == is_served(jobs, mixture)
  })
    and every job in jobs {
      0 <= job.makes < wholes.size and every input in job.inputs { is_whole_parts(input, wholes) }
    }
}

// Whether a batch of the mixture is ready at the end of this step. One that waits isn't ready until
// its wait is ended.
spec fn finishes(jobs: [Job], step: Step, mixture: Int) -> Bool {
  match step.action {
    :cook(index, _) =>
      jobs.get(index) is some(job) and job.makes == mixture and not job.instruction.verb.style.waits
    :end_wait(index, _) => jobs.get(index)?.makes == mixture
    :heat_oven(_) | :turn_oven_off => false
  }
}

spec fn parts_in(input: Use, wholes: [Whole], mixture: Int) -> Int {
  :mixture(id, share) = input.part else return 0
  if id == mixture {
    (wholes.get(id)?.parts else 0) / share.denominator * share.numerator
  } else {
    0
  }
}

// How many parts of a mixture a step takes.
spec fn takes(jobs: [Job], wholes: [Whole], step: Step, mixture: Int) -> Int {
  :cook(index, _) = step.action else return 0
  job = jobs.get(index) else return 0
  job.inputs.sum(input => parts_in(input, wholes, mixture))
}

spec fn taken(jobs: [Job], wholes: [Whole], steps: [Step], mixture: Int) -> Int {
  steps.sum(step => takes(jobs, wholes, step, mixture))
}

// The mixture that these steps last made or stored in a vessel.
spec fn occupant(jobs: [Job], steps: [Step], vessel: Int) -> Int? {
  last = steps.last() else return none
  if last.action is :cook(index, some(place)) {
    if place.vessel == vessel { return jobs.get(index)?.makes }
    if place.clearing is some(clearing) and clearing.to is :vessel(to, _) and to == vessel {
      return clearing.mixture
    }
  }

  occupant(jobs, steps[..steps.size - 1], vessel)
}

// Every batch of each mixture that the step uses is ready.
spec fn has_its_inputs(jobs: [Job], wholes: [Whole], done: [Step], step: Step) -> Bool {
  :cook(index, _) = step.action else return true
  jobs.get(index) is some(job) and every input in job.inputs {
    if input.part is :mixture(id, _) {
      wholes.get(id)?.batches == done.count(earlier => finishes(jobs, earlier, id))
    }
  }
}

// What was in the step's vessel is moved out, or else it's all used up, by this step at the latest.
// It's only moved to where there's nothing left, or to join other batches of itself.
spec fn has_its_vessels(jobs: [Job], wholes: [Whole], done: [Step], step: Step) -> Bool {
  :cook(_, some(place)) = step.action else return true
  if place.clearing is some(clearing) {
    :vessel(to, _) = clearing.to else return true
    there = occupant(jobs, done, to) else return true
    return to == place.vessel
      or there == clearing.mixture
      or (wholes.get(there) is some(whole) and taken(jobs, wholes, done, there) >= whole.parts)
  }

  held = occupant(jobs, done, place.vessel) else return true
  wholes.get(held) is some(whole)
    and taken(jobs, wholes, done, held) + takes(jobs, wholes, step, held) >= whole.parts
}

// Nothing is used before it's made, and no occupied vessel is reused.
spec fn each_step_can_be_done(jobs: [Job], wholes: [Whole], steps: [Step]) -> Bool {
  every at in 0..steps.size {
    has_its_inputs(jobs, wholes, steps[..at], steps[at])
      and has_its_vessels(jobs, wholes, steps[..at], steps[at])
  }
}

// The steps take exactly all of each mixture.
spec fn all_is_taken(jobs: [Job], wholes: [Whole], steps: [Step]) -> Bool {
  every mixture, whole in wholes { taken(jobs, wholes, steps, mixture) == whole.parts }
}

spec fn follow_rules(jobs: [Job], wholes: [Whole], steps: [Step]) -> Bool {
  are_wholes_of(jobs, wholes)
    and each_step_can_be_done(jobs, wholes, steps)
    and all_is_taken(jobs, wholes, steps)
}

// The rules hold, with each mixture counted in parts of some size that suits its shares.
pub spec fn are_accounted_for(jobs: [Job], steps: [Step]) -> Bool {
  any wholes: List<Whole> { follow_rules(jobs, wholes, steps) }
}

// Returns the least multiple of `parts` that can be divided by `denominator` too.
fn finer(parts: Size, denominator: Int) -> Size {
  require denominator > 0
  claim if succeeds { result % denominator == 0 and (result == 0) == (parts == 0) }
  claim if succeeds {
    every other in 1..Int.max_value() {
      if parts % other == 0 { result % other == 0 }
    }
  }

  product = parts.checked_mul(denominator / parts.gcd(denominator)) else fail TooLarge {}
  Size.of(product) else fail TooLarge {}
}

// Counts each mixture in parts so small that every share of it is a whole number of them.
fn wholes_of(work: Work) -> List<Whole> {
  claim if succeeds { are_wholes_of(work.jobs, result) }

  var wholes = List.filled(work.mixtures.size, Whole { batches: 0, parts: 1 })
  for at, job in work.jobs {
    invariant are_wholes_of(work.jobs[..at], wholes)

    add_job(edit wholes, job)
  }

  wholes
}

fn add_job(edit wholes: List<Whole>, job: Job) {
  for input in job.inputs {
    :mixture(id, share) = input.part else continue
    wholes[id].parts = finer(wholes[id].parts, share.denominator)
  }

  wholes[job.makes].batches += 1
  if job.instruction.verb == :serve { wholes[job.makes].parts = 0 }
}

// `events` says the same of each mixture and each vessel as the steps do.
spec fn is_record_of(jobs: [Job], wholes: [Whole], steps: [Step], events: [Event]) -> Bool {
  (every mixture: Int {
    batches_made(events, mixture) == steps.count(step => finishes(jobs, step, mixture))
  })
    and (every mixture: Int {
      parts_used(events, mixture) == taken(jobs, wholes, steps, mixture)
    })
    and every vessel: Int { last_put(events, vessel) == occupant(jobs, steps, vessel) }
}

fn add_uses(edit events: List<Event>, job: Job, wholes: [Whole]) {
  claim every mixture: Int {
    batches_made(events, mixture) == batches_made(old events, mixture)
  }

  claim every vessel: Int { last_put(events, vessel) == last_put(old events, vessel) }
  claim every mixture: Int {
    parts_used(events, mixture)
      == parts_used(old events, mixture) + job.inputs.sum(input => parts_in(input, wholes, mixture))
  }

  claim if is_allowed(events, wholes) {
    is_allowed(old events, wholes) and every input in job.inputs {
      if input.part is :mixture(id, _) { wholes.get(id)?.batches == batches_made(old events, id) }
    }
  }

  for input in job.inputs {
    :mixture(id, share) = input.part else continue
    events.push(:used(id, wholes[id].parts / share.denominator * share.numerator))
  }
}

fn add_step(edit events: List<Event>, jobs: [Job], wholes: [Whole], steps: [Step], at: Size) {
  require at < steps.size
  proved require is_record_of(jobs, wholes, steps[..at], events)
  claim is_record_of(jobs, wholes, steps[..at + 1], events)
  claim if is_allowed(events, wholes) { is_allowed(old events, wholes) }
  claim if is_allowed(events, wholes) { has_its_inputs(jobs, wholes, steps[..at], steps[at]) }
  claim if is_allowed(events, wholes) { has_its_vessels(jobs, wholes, steps[..at], steps[at]) }

  prove steps[..at + 1][..at] == steps[..at]
  match steps[at].action {
    :cook(index, placement) => {
      if placement is some(place) and place.clearing is some(clearing) {
        events.push(:emptied(place.vessel))
        if clearing.to is :vessel(to, _) { events.push(:put(to, clearing.mixture, true)) }
      }

      job = jobs[index]
      add_uses(edit events, job, wholes)
      if placement is some(place) { events.push(:put(place.vessel, job.makes, false)) }
      if not job.instruction.verb.style.waits { events.push(:made(job.makes)) }
    }
    :heat_oven(_) | :turn_oven_off => {}
    :end_wait(index, _) => events.push(:made(jobs[index].makes))
  }
}

fn events_of(jobs: [Job], wholes: [Whole], steps: [Step]) -> List<Event> {
  claim is_record_of(jobs, wholes, steps, result)
  claim if is_allowed(result, wholes) { each_step_can_be_done(jobs, wholes, steps) }

  var events = List<Event>()
  for at in 0..steps.size { add_step(edit events, jobs, wholes, steps, at) }

  events
}

pub fn check(work: Work, steps: [Step], vessel_count: Size) -> Bool {
  claim if succeeds and result { are_accounted_for(work.jobs, steps) }

  wholes = wholes_of(work)
  events = events_of(work.jobs, wholes, steps)
  if not ledger.is_in_order(events, wholes) { return false }
  if not ledger.is_all_used(events, wholes) { return false }
  if not ledger.keeps_vessels_apart(events, wholes, vessel_count) { return false }

  proof ledger.rules_allow(events, wholes, events.size)
  true
}
