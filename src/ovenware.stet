// Chooses ovenware in which food can be roasted or baked in one go.
//
// The first kind that holds it all is best. But that may take a piece that something else can't do
// without, which only planning will show, so there are other proposals to fall back on.
import ./amounts { Servings }
import ./cookware { Kind, Vessel }
import ./expansion
import ./jobs
import ./recipe { Recipe }
import ./runs { Run }
import ./verbs

// A run, by its position in `runs.group`, and the kinds that have a piece big enough for all of it,
// best first. `usual` is the kind that it's done in if nothing is chosen, perhaps in batches. If
// that can't hold a portion, choosing it comes to choosing the first that can.
data Choice { run: Int, whole: List<Kind>, usual: Kind } where not whole.is_empty()

// The kinds that suit a run, in the order of its last operation in the oven, if it has one. Where
// the recipe names cookware, that's the only kind that suits the run, so there's nothing to choose.
fn candidates(recipe: Recipe, run: Run) -> List<Kind> {
  styles = run.operations.map(index => recipe.operations[index].instruction.verb.style)
  style = styles.last_where(style => style.station == :oven) else return []
  verbs.kinds_for(style).filter(kind => run.kinds.has(kind))
}

fn choices_in(recipe: Recipe, kitchen: [Vessel], servings: Servings) -> List<Choice> {
  grouped = runs.group(recipe, kitchen)
  if grouped.all(run => candidates(recipe, run).size < 2) { return [] }

  loads = expansion.whole_loads(recipe, grouped, servings)
  var found = List<Choice>()
  for index, run in grouped {
    if run.batch_limit(recipe) is some(limit) and loads[index] > limit { continue }
    whole = candidates(recipe, run).filter(kind => {
      kitchen.any(vessel => vessel.kind == kind and vessel.capacity >= loads[index])
    })

    if not whole.is_empty() {
      found.push(Choice { run: index, whole, usual: run.kinds[0] })
    }
  }

  found
}

// A kind for each run that has a choice. `splits` counts those that it leaves in batches, and the
// first `untouched` choices still have their best kind.
data Proposal { chosen: Map<Int, Kind>, splits: Int = 0, untouched: Int }

// Lists the best proposal and then its variations, fewest changes first, up to `most` in all. What
// comes late in the recipe gives way first.
fn variations(take best: Proposal, choices: [Choice], most: Int) -> List<Proposal> {
  var found: List<Proposal> = [best], at = 0
  while at < found.size {
    base = copy found[at]
    at += 1
    for position, choice in reverse choices[..base.untouched] {
      var kinds = copy choice.whole
      kinds.push_unique(choice.usual)
      for kind in kinds[1..] {
        if found.size >= most { return found }
        var varied = Proposal { ..base, untouched: position }
        varied.chosen[choice.run] = kind
        if not choice.whole.has(kind) { varied.splits += 1 }
        found.push(varied)
      }
    }
  }

  found
}

// The kinds to try for `expansion.expand`, with those that split least first. There are none if the
// usual kinds are the best already.
pub fn proposals(recipe: Recipe, kitchen: [Vessel], servings: Servings) -> List<Map<Int, Kind>> {
  choices = choices_in(recipe, kitchen, servings)
  if choices.all(choice => choice.whole[0] == choice.usual) { return [] }

  // Each choice multiplies the variations, so there are only as many as make up one longest method.
  chosen = Map.of(choices, choice => (choice.run, choice.whole[0]))
  most = jobs.max_jobs / expansion.expand(recipe, kitchen, servings, chosen).jobs.size
  variations(Proposal { chosen, untouched: choices.size }, choices, most)
    .sorted_by(proposal => proposal.splits)
    .map(proposal => proposal.chosen)
}
