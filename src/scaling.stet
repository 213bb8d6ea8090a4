// The rule that a plan's steps use the recipe's ingredients, scaled for its servings. The check
// knows nothing about runs or batches.
import ./amounts { Amount, Servings }
import ./ingredients { Ingredient }
import ./jobs { Job, Use }
import ./recipe { Recipe }
import ./schedule { Step }
import ./shopping { Item, total_of }

pub spec fn ticks_in(input: Use, item: Item) -> Int {
  if input.part is :ingredient(ingredient) { shopping.ticks_of(ingredient, item) } else { 0 }
}

pub spec fn ticks_used(jobs: [Job], step: Step, item: Item) -> Int {
  :cook(index, _) = step.action else return 0
  job = jobs.get(index) else return 0
  job.inputs.sum(input => ticks_in(input, item))
}

// How much of an item the steps use.
pub spec fn total_used(jobs: [Job], steps: [Step], item: Item) -> Int {
  steps.sum(step => ticks_used(jobs, step, item))
}

// Every ingredient, as it's written in the recipe.
pub spec fn written(recipe: Recipe) -> [Ingredient] {
  recipe.operations.flat_map(operation => operation.inputs.filter_map(input => {
    if input.source is :ingredient(ingredient) { some(ingredient) } else { none }
  }))
}

spec fn is_rounded_well(original: Ingredient, from: Int, to: Int, rounded: Amount) -> Bool {
  if original.is_whole {
    amounts.is_nearest_whole(original.amount, from, to, rounded)
  } else {
    amounts.is_fair_rounding(original.amount, from, to, rounded)
  }
}

// Each ingredient is in proportion to the servings, exactly if they're a multiple of the recipe's.
spec fn is_scaled(
  original: [Ingredient],
  from: Servings,
  to: Servings,
  scaled: [Ingredient],
) -> Bool {
  scaled.size == original.size and every at, ingredient in original {
    scaled[at].key == ingredient.key
      and scaled[at].size == ingredient.size
      and is_rounded_well(ingredient, from, to, scaled[at].amount)
      and (to % from != 0 or scaled[at].amount.ticks == ingredient.amount.ticks * (to / from))
  }
}

// The steps use just the recipe's ingredients, scaled, however they're split among batches.
pub spec fn uses_recipe(jobs: [Job], steps: [Step], recipe: Recipe, servings: Servings) -> Bool {
  opaque
  any scaled: List<Ingredient> {
    is_scaled(written(recipe), recipe.servings, servings, scaled)
      and every item: Item { total_used(jobs, steps, item) == total_of(scaled, item) }
  }
}

pub fn ingredients_in(recipe: Recipe) -> List<Ingredient> {
  claim result == written(recipe)

  recipe.operations.flat_map(operation => operation.inputs.filter_map(input => {
    if input.source is :ingredient(ingredient) { some(ingredient) } else { none }
  }))
}

fn scale(original: [Ingredient], from: Servings, to: Servings) -> List<Ingredient> {
  claim is_scaled(original, from, to, result)

  original.map(ingredient => ingredient.scaled(from, to))
}

fn used_by(jobs: [Job], steps: [Step]) -> List<Ingredient> {
  claim every item: Item { total_of(result, item) == total_used(jobs, steps, item) }

  var used = List<Ingredient>()
  for step in steps {
    :cook(index, _) = step.action else continue
    for input in jobs[index].inputs {
      if input.part is :ingredient(ingredient) { used.push(ingredient) }
    }
  }

  used
}

pub fn check(jobs: [Job], steps: [Step], recipe: Recipe, servings: Servings) -> Bool {
  claim if result { uses_recipe(jobs, steps, recipe, servings) }

  scaled = scale(ingredients_in(recipe), recipe.servings, servings)
  shopping.totals(used_by(jobs, steps)) == shopping.totals(scaled)
}
