// A plan for making a dish. Clever code proposes it, and proved checks decide.
import ./amounts { Servings }
import ./cookware { Kind, Vessel }
import ./expansion
import ./jobs { TooLarge, Work }
import ./mixtures
import ./oven
import ./ovenware
import ./pans
import ./recipe { Recipe }
import ./runs { Shortage }
import ./scaling
import ./schedule { Step }
import ./timetable
import ./whole_items

// Only this module can make one, so no method is printed without being checked.
pub type Plan {
  pub readonly servings: Servings,
  pub readonly work: Work,
  pub readonly steps: List<Step>,
}

spec fn follow_rules(work: Work, steps: [Step], kitchen: [Vessel]) -> Bool {
  opaque
  timetable.is_followed(work.jobs, steps)
    and oven.is_used_well(work.jobs, steps)
    and pans.everything_fits(work.jobs, kitchen, steps)
    and mixtures.are_accounted_for(work.jobs, steps)
    and whole_items.are_kept_whole(work)
}

// It follows every rule in this kitchen, and uses just what the recipe calls for.
pub spec fn Plan.is_valid(self, recipe: Recipe, kitchen: [Vessel]) -> Bool {
  follow_rules(@work, @steps, kitchen)
    and scaling.uses_recipe(@work.jobs, @steps, recipe, @servings)
}

// The rounds feed just the number who were asked for, and each of them follows every rule.
pub spec fn are_valid_rounds(
  rounds: [Plan],
  recipe: Recipe,
  kitchen: [Vessel],
  servings: Int,
) -> Bool {
  rounds.sum(round => round.servings) == servings
    and every round in rounds { round.is_valid(recipe, kitchen) }
}

fn is_sound(work: Work, steps: [Step], kitchen: [Vessel]) -> Bool {
  claim if succeeds and result { follow_rules(work, steps, kitchen) }

  timetable.check(work.jobs, steps)
    and oven.check(work.jobs, steps)
    and pans.check(work.jobs, kitchen, steps)
    and mixtures.check(work, steps, kitchen.size)
    and whole_items.check(work)
}

fn make_with(
  recipe: Recipe,
  kitchen: [Vessel],
  servings: Servings,
  chosen: Map<Int, Kind>,
) -> Plan {
  claim if succeeds { result.is_valid(recipe, kitchen) }
  claim if succeeds { result.servings == servings }

  work = expansion.expand(recipe, kitchen, servings, chosen)
  steps = schedule.plan(work, kitchen)
  if not is_sound(work, steps, kitchen) { panic("the plan breaks a rule") }
  if not scaling.check(work.jobs, steps, recipe, servings) {
    panic("the amounts aren't the recipe's")
  }

  Plan { servings, work, steps }
}

// Whether one round could be planned with everything in its usual kind.
spec fn usual_works(recipe: Recipe, kitchen: [Vessel], servings: Int) -> Bool {
  opaque
  1 <= servings <= 1000 and make_with(recipe, kitchen, servings, Map()) returns _
}

// Whether each of `count` rounds could be planned with everything in its usual kind.
spec fn usual_rounds_work(recipe: Recipe, kitchen: [Vessel], servings: Int, count: Int) -> Bool {
  count > 0
    and usual_works(recipe, kitchen, servings / count)
    and (servings % count == 0 or usual_works(recipe, kitchen, servings / count + 1))
}

// Takes the first choice of ovenware that works, or else leaves every run in its usual kind.
pub fn make(
  recipe: Recipe,
  kitchen: [Vessel],
  servings: Servings,
  chooses_ovenware: Bool = true,
) -> Plan {
  claim if succeeds { result.is_valid(recipe, kitchen) }
  claim if succeeds { result.servings == servings }

  // Choosing ovenware never runs short of cookware where the usual kinds wouldn't.
  claim if fails Shortage(_) { not usual_works(recipe, kitchen, servings) }

  claim if succeeds and not chooses_ovenware { usual_works(recipe, kitchen, servings) }

  if chooses_ovenware {
    // If even the best ovenware falls short, the usual kinds have the last word.
    proposals = ovenware.proposals(recipe, kitchen, servings) catch Shortage(_) { [] }
    for chosen in proposals {
      return make_with(recipe, kitchen, servings, chosen) catch _ { continue }
    }
  }

  make_with(recipe, kitchen, servings, Map())
}

// Plans the dish `count` times over, with any extra servings in the first rounds.
fn make_rounds(
  recipe: Recipe,
  kitchen: [Vessel],
  servings: Servings,
  count: Servings,
  chooses_ovenware: Bool,
) -> List<Plan> {
  require count <= servings
  claim if succeeds { are_valid_rounds(result, recipe, kitchen, servings) }
  claim if fails Shortage(_) { not usual_rounds_work(recipe, kitchen, servings, count) }
  claim if succeeds and not chooses_ovenware { usual_rounds_work(recipe, kitchen, servings, count) }

  var rounds = List<Plan>(), job_count = 0
  for round in 0..count {
    invariant rounds.sum(made => made.servings)
      == servings / count * round + min(round, servings % count)
    invariant rounds.size == round
    invariant every at, made in rounds {
      made.servings == servings / count + (if at < servings % count { 1 } else { 0 })
        and (chooses_ovenware or usual_works(recipe, kitchen, made.servings))
    }

    size: Servings = servings / count + if round < servings % count { 1 } else { 0 }
    made = if rounds.last() is some(last) and last.servings == size {
      copy last
    } else {
      make(recipe, kitchen, size, chooses_ovenware)
    }

    job_count += made.work.jobs.size
    if job_count > jobs.max_jobs { fail TooLarge {} }
    rounds.push(made)
  }

  rounds
}

// Taking more rounds changes nothing until that makes the largest of them smaller.
proof fn same_sizes(servings: Servings, count: Int, more: Int) {
  require 1 <= count <= more
  require servings.ceil_div(count) > 1 and more < servings.ceil_div(servings.ceil_div(count) - 1)
  claim more == count or (servings % more != 0 and servings / more + 1 == servings.ceil_div(count))
}

// Batches don't help if there's nowhere to keep them, as when all the bowls together won't hold the
// batter. Then the whole dish is made and served in several rounds, as few as will work.
fn fewest_rounds(
  recipe: Recipe,
  kitchen: [Vessel],
  servings: Servings,
  chooses_ovenware: Bool,
) -> List<Plan> {
  claim if succeeds { are_valid_rounds(result, recipe, kitchen, servings) }
  claim if fails Shortage(_) {
    every count in 1..=servings { not usual_rounds_work(recipe, kitchen, servings, count) }
  }

  claim if succeeds and not chooses_ovenware {
    any count in 1..=servings { usual_rounds_work(recipe, kitchen, servings, count) }
  }

  var count: Servings = 1
  loop {
    invariant count <= servings
    invariant every fewer in 1..count { not usual_rounds_work(recipe, kitchen, servings, fewer) }

    return make_rounds(
      recipe, kitchen, servings, count, chooses_ovenware,
    ) catch Shortage(shortage) {
      largest = servings.ceil_div(count)
      if largest == 1 { fail shortage }
      next = servings.ceil_div(largest - 1)

      // The counts in between would only repeat a size of round that has just failed.
      prove every skipped in count..next {
        not usual_rounds_work(recipe, kitchen, servings, skipped)
      } by {
        same_sizes(servings, count, skipped)
      }

      count = next
      continue
    }
  }
}

// Larger ovenware can allow larger rounds, in which other work takes so many batches that the
// method is too long. The usual ovenware may still do.
pub fn in_rounds(recipe: Recipe, kitchen: [Vessel], servings: Servings) -> List<Plan> {
  claim if succeeds { are_valid_rounds(result, recipe, kitchen, servings) }

  // Choosing ovenware never loses a dish that could be made with everything in its usual kind.
  claim if fewest_rounds(recipe, kitchen, servings, chooses_ovenware: false) returns _ { succeeds }

  fewest_rounds(recipe, kitchen, servings, chooses_ovenware: true) catch TooLarge(_) {
    fewest_rounds(recipe, kitchen, servings, chooses_ovenware: false)
  }
}
