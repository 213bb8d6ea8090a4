// The rule that no job takes part of a whole item. The check knows nothing about portions, and
// counts each mixture's whole items afresh, so a slip in the planner's count can't hide a cut.
import ./amounts { one }
import ./jobs { Job, Mixture, Part, Share, Use, Work }
import ./shopping { Item }
import ./verbs { Verb }
import ./whole_counts

spec fn held(mixtures: [Mixture], id: Int, item: Item) -> Int {
  mixture = mixtures.get(id) else return 0
  mixture.whole_items.get(item) else 0
}

// The share that the recipe itself asks for isn't a whole number of each item.
spec fn is_cut_by_recipe(mixtures: [Mixture], id: Int, share: Share) -> Bool {
  mixture = mixtures.get(id) else return false
  mixture.whole_items.any((_, count) => count * share.written % one != 0)
}

// How many whole ones a part has.
pub spec fn brought(mixtures: [Mixture], part: Part, item: Item) -> Int {
  match part {
    :ingredient(ingredient) => if ingredient.is_whole {
      shopping.ticks_of(ingredient, item) / one
    } else {
      0
    }
    :mixture(id, share) if is_cut_by_recipe(mixtures, id, share) => 0
    :mixture(id, share) => held(mixtures, id, item) * share.numerator / share.denominator
  }
}

spec fn is_broken_up(verb: Verb, input: Use) -> Bool {
  verb is :mix | :stir | :fold | :whisk | :beat | :whip | :mash | :blend | :knead | :roll | :shape
    or (verb is :chop | :slice | :dice | :crush | :grate | :melt and not input.role.is_target)
}

spec fn passed_on(mixtures: [Mixture], verb: Verb, input: Use, item: Item) -> Int {
  if is_broken_up(verb, input) { 0 } else { brought(mixtures, input.part, item) }
}

spec fn kept(mixtures: [Mixture], job: Job, item: Item) -> Int {
  job.inputs.sum(input => passed_on(mixtures, job.instruction.verb, input, item))
}

spec fn made(mixtures: [Mixture], jobs: [Job], id: Int, item: Item) -> Int {
  jobs.sum(job => if job.makes == id { kept(mixtures, job, item) } else { 0 })
}

// Each mixture holds the whole items of all its batches' inputs, unless they're broken up.
spec fn are_counted(work: Work) -> Bool {
  every id in 0..work.mixtures.size, item: Item {
    held(work.mixtures, id, item) == made(work.mixtures, work.jobs, id, item)
  }
}

spec fn takes_whole_ones(mixtures: [Mixture], part: Part) -> Bool {
  match part {
    :ingredient(ingredient) => not ingredient.is_whole or ingredient.amount.ticks % one == 0
    :mixture(id, share) => is_cut_by_recipe(mixtures, id, share) or every item: Item {
      held(mixtures, id, item) * share.numerator % share.denominator == 0
    }
  }
}

// No job takes part of a whole item, unless the recipe has broken it up or asks for that share.
pub spec fn are_kept_whole(work: Work) -> Bool {
  are_counted(work)
    and every job in work.jobs, input in job.inputs { takes_whole_ones(work.mixtures, input.part) }
}

// An ingredient's type sees to it that a whole one is never a fraction.
fn cuts_none(mixtures: [Mixture], part: Part) -> Bool {
  claim result == takes_whole_ones(mixtures, part)

  :mixture(id, share) = part else return true
  counts = mixtures[id].whole_items
  counts.any((_, count) => count * share.written % one != 0)
    or counts.all((_, count) => i128(count) * share.numerator % share.denominator == 0)
}

spec fn count_in(counts: Map<Item, Int>, item: Item) -> Int { counts.get(item) else 0 }

fn count_part(work: Work, part: Part, edit counts: Map<Item, Int>) {
  claim every item: Item {
    count_in(counts, item) == count_in(old counts, item) + brought(work.mixtures, part, item)
  }

  found = whole_counts.in_part(part, work.mixtures)
  for at, (sort, count) in found {
    invariant every item: Item {
      count_in(counts, item)
        == count_in(old counts, item) + whole_counts.number_of(found[..at], item)
    }

    counts.get_or_insert(sort, 0) += count
  }
}

fn count_job(work: Work, job: Job, edit counts: Map<Item, Int>) {
  claim every item: Item {
    count_in(counts, item) == count_in(old counts, item) + kept(work.mixtures, job, item)
  }

  verb = job.instruction.verb
  for at, input in job.inputs {
    invariant every item: Item {
      count_in(counts, item)
        == count_in(old counts, item)
          + job.inputs[..at].sum(done => passed_on(work.mixtures, verb, done, item))
    }

    if not verbs.breaks_up(verb, input.role.is_target) { count_part(work, input.part, edit counts) }
  }
}

pub fn check(work: Work) -> Bool {
  claim if result { are_kept_whole(work) }

  var counts = List.filled(work.mixtures.size, Map<Item, Int>())
  for at, job in work.jobs {
    invariant every id in 0..work.mixtures.size, item: Item {
      count_in(counts[id], item) == made(work.mixtures, work.jobs[..at], id, item)
    }

    if not job.inputs.all(input => cuts_none(work.mixtures, input.part)) { return false }
    count_job(work, job, edit counts[job.makes])
  }

  every id, mixture in work.mixtures { counts[id] == mixture.whole_items }
}
