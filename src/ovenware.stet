// Finds the ovenware in which food can be roasted or baked in one go.
import ./amounts { Servings }
import ./cookware { Kind, Vessel }
import ./jobs
import ./recipe { Recipe }
import ./runs { Run }
import ./verbs

// A run, by its position in `runs.group`, and the kinds that have a piece big enough for all of it,
// best first. `usual` is the kind that it's done in if nothing is chosen, perhaps in batches.
pub data Choice { run: Int, whole: List<Kind>, usual: Kind } where not whole.is_empty()

// The kinds that suit a run, in the order of its last operation in the oven, if it has one. Where
// the recipe names cookware, that's the only kind that suits the run, so there's nothing to choose.
fn candidates(recipe: Recipe, run: Run) -> List<Kind> {
  styles = run.operations.map(index => recipe.operations[index].instruction.verb.style)
  style = styles.last_where(style => style.station == :oven) else return []
  verbs.kinds_for(style).filter(kind => run.kinds.has(kind))
}

pub fn choices(recipe: Recipe, kitchen: [Vessel], servings: Servings) -> List<Choice> {
  grouped = runs.group(recipe, kitchen)
  if grouped.all(run => candidates(recipe, run).size < 2) { return [] }

  loads = jobs.whole_loads(recipe, grouped, servings)
  var found = List<Choice>()
  for index, run in grouped {
    if run.batch_limit(recipe) is some(limit) and loads[index] > limit { continue }
    whole = candidates(recipe, run).filter(kind => {
      kitchen.any(vessel => vessel.kind == kind and vessel.capacity >= loads[index])
    })

    if not whole.is_empty() {
      found.push(Choice { run: index, whole, usual: run.kinds[0] })
    }
  }

  found
}
