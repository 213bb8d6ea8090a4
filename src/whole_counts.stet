// Counts the whole items in each mixture as the jobs are made. whole_items checks the result.
import ./amounts { one }
import ./jobs { Job, Mixture, Part }
import ./shopping { Item }
import ./verbs
import ./whole_items

pub spec fn number_of(counts: [(Item, Int)], item: Item) -> Int {
  counts.sum(((sort, count)) => if sort == item { count } else { 0 })
}

// How many of each whole item a part has. If the recipe's share cuts any, they're all broken up.
pub fn in_part(part: Part, mixtures: [Mixture]) -> List<(Item, Int)> {
  claim every item: Item {
    number_of(result, item) == whole_items.brought(mixtures, part, item)
  }

  match part {
    :ingredient(ingredient) => {
      if not ingredient.is_whole { return [] }
      [(shopping.item_of(ingredient), ingredient.amount.ticks / one)]
    }
    :mixture(id, share) => {
      held = mixtures[id].whole_items
      if held.any((_, count) => count * share.written % one != 0) { return [] }
      held.map((item, count) => (item, share.part_of(count)))
    }
  }
}

// Adds the whole items that a job doesn't break up to those that its mixture holds.
pub fn pass_on(job: Job, edit mixtures: [Mixture]) {
  for input in job.inputs {
    if verbs.breaks_up(job.instruction.verb, input.role.is_target) { continue }
    for (item, count) in in_part(input.part, mixtures) {
      mixtures[job.makes].whole_items.get_or_insert(item, 0) += count
    }
  }
}

// The most equal portions that have a whole number of each, or none if there are no whole items.
pub fn most_portions(whole_inputs: [(Item, Int)]) -> Int? {
  var most = 0
  for (_, count) in whole_inputs { most = most.gcd(count) }
  if most == 0 { none } else { most }
}
