// Groups operations into runs: those that are done one after another in the same bowl or pan.
//
// A run is what's split into batches. So onions are fried in the pan that the whole stew will need,
// and a pie that's baked in two dishes is also assembled in two.
import ./amounts
import ./cookware { Kind, Vessel }
import ./recipe { Operation, Recipe }
import ./verbs

// `kinds` is the cookware that suits all of the operations, best first. On the worktop it's empty.
pub data Run { operations: List<Int>, kinds: List<Kind> }

// The most that the recipe allows in one batch. An operation that has a limit is alone in its run.
pub fn Run.batch_limit(self, recipe: Recipe) -> Int? {
  recipe.operations[@operations[0]].instruction.batch_limit
}

// The recipe is sound, but this kitchen can't make it.
pub data Shortage { line: Int, message: Text }

fn wanted_kinds(operation: Operation) -> List<Kind> {
  if operation.instruction.cookware is some(kind) { return [kind] }
  verbs.kinds_for(operation.instruction.verb.style)
}

// Cheese that's grated over a soup lands in the soup's cookware, as if it were sprinkled.
fn lands_on_target(operation: Operation) -> Bool {
  operation.instruction.verb != :serve
    and wanted_kinds(operation).is_empty()
    and operation.inputs.any(input => input.role.is_target)
}

// The earlier operations in whose cookware this one could be done. What's folded into a mixture
// goes to that mixture's bowl and never the other way round, and a topping doesn't receive the
// cake.
fn possible_hosts(operation: Operation) -> List<Int> {
  has_target = operation.inputs.any(input => input.role.is_target)
  operation.inputs.filter_map(input => {
    can_host = if has_target { input.role.is_target } else { input.role != :extra }
    if can_host and input.source is :result(index, share) and share == amounts.one {
      index
    } else {
      none
    }
  })
}

// The cookware that would suit a run if the operation joined it. It's empty if it can't join.
fn joined_kinds(recipe: Recipe, run: Run, operation: Operation) -> List<Kind> {
  // Meat that's browned a little at a time is still stewed all together.
  host = recipe.operations[run.operations[run.operations.size - 1]]
  if host.instruction.batch_limit is not none or operation.instruction.batch_limit is not none {
    return []
  }

  adapts = operation.instruction.verb.style.adapts or lands_on_target(operation)
  if adapts and operation.instruction.cookware is none { return run.kinds }

  wanted_kinds(operation).filter(kind => run.kinds.has(kind))
}

// The last operation of the run that this one joins. `earlier` has the runs so far, by those.
fn host_of(recipe: Recipe, operation: Operation, earlier: Map<Int, Run>) -> Int? {
  possible_hosts(operation)
    .first_where(host => not joined_kinds(recipe, earlier[host], operation).is_empty())
}

// Soup isn't blended on a tray. A run that could still be in a bowl or in ovenware counts too,
// since baking it later would put all of it in ovenware.
fn needs_bowl(recipe: Recipe, operation: Operation, earlier: Map<Int, Run>) -> Bool {
  host = host_of(recipe, operation, earlier) else return false
  earlier[host].kinds.any(kind => operation.instruction.avoids(kind))
}

fn in_bowl(take operation: Operation) -> Operation {
  operation.instruction.cookware = :bowl
  operation
}

fn start_run(operation: Operation, kitchen: [Vessel], earlier: Map<Int, Run>) -> Run {
  needs_vessel = lands_on_target(operation) and operation.inputs.any(input => {
    input.role.is_target
      and input.source is :result(index, _)
      and not earlier[index].kinds.is_empty()
  })

  wanted = if needs_vessel { verbs.kinds_for(:mixing) } else { wanted_kinds(operation) }
  kinds = wanted.filter(kind => kitchen.any(vessel => vessel.kind == kind))
  if kinds.is_empty() and not wanted.is_empty() {
    nouns = wanted.map(kind => kind.noun).join(" or ")
    fail Shortage {
      line: operation.line,
      message: "the kitchen has no {nouns} to {operation.instruction.verb.name} in",
    }
  }

  Run { operations: [], kinds }
}

// Each run comes after those whose results it uses.
pub fn group(recipe: Recipe, kitchen: [Vessel]) -> List<Run> {
  var by_last = Map<Int, Run>()
  for index, written in recipe.operations {
    operation = if needs_bowl(recipe, written, by_last) { in_bowl(written) } else { written }
    var run = if host_of(recipe, operation, by_last) is some(last) {
      joined = by_last.swap_remove(last) else panic("a host ends a run")
      Run { ..joined, kinds: joined_kinds(recipe, joined, operation) }
    } else {
      start_run(operation, kitchen, by_last)
    }

    run.operations.push(index)
    by_last[index] = run
  }

  by_last.keys().sorted().map(last => by_last[last])
}
