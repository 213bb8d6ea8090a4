// Compiles a recipe into the page that a cook reads.
import ./amounts { Servings }
import ./cookware { Vessel }
import ./english
import ./equipment { Equipment }
import ./method
import ./plan { Plan }
import ./prose { Prose }
import ./recipe { Recipe }
import ./repeats
import ./scaling
import ./shopping { Entry, Item }
import ./step_facts

type Page { heading: List<Text>, ingredients: List<Entry>, equipment: List<Text>, steps: Prose }
  // The amounts in the steps add up exactly to the ingredient list.
  claim every item: Item { shopping.listed(@ingredients, item) == @steps.total(item) }

spec fn total_used(rounds: [Plan], item: Item) -> Int {
  rounds.sum(round => scaling.total_used(round.work.jobs, round.steps, item))
}

fn bullets(heading: Str, items: [Text]) -> List<Text> {
  if items.is_empty() { return [] }
  var lines: List<Text> = ["", heading]
  for item in items { lines.push("- {item}") }
  lines
}

fn method_heading(rounds: [Plan], index: Int) -> Text {
  if rounds.size == 1 { return "Method" }
  heading =
    "Method, round {index + 1} of {rounds.size}: {rounds[index].servings.with_noun("serving")}"
  if index == 0 { heading } else { "{heading} (wash up first)" }
}

// Writes the rounds one after another, with their steps numbered straight through.
fn write_rounds(rounds: [Plan], equipment: Equipment) -> Prose {
  claim every item: Item { result.total(item) == total_used(rounds, item) }

  var prose = Prose(), next_number = 1
  for index, round in rounds {
    facts = step_facts.by_job(round.work, round.steps)
    found = repeats.find(round.work, round.steps, facts)
    written = method.write(round, equipment, facts, found, next_number)
    next_number += written.step_count
    prose.add_words("\n\n{method_heading(rounds, index)}")
    prose.append(take written.prose)
  }

  prose
}

fn lay_out(recipe: Recipe, kitchen: [Vessel], servings: Servings) -> Page {
  // The list is what's used by rounds that follow every rule, and that feed the number asked for.
  claim if succeeds {
    any rounds: List<Plan> {
      plan.are_valid_rounds(rounds, recipe, kitchen, servings) and every item: Item {
        shopping.listed(result.ingredients, item) == total_used(rounds, item)
      }
    }
  }

  // Its marks for rounding go by the recipe's own totals.
  claim if succeeds {
    every entry in result.ingredients {
      shopping.is_marked(
        entry,
        shopping.total_of(scaling.written(recipe), shopping.item_of(entry.total)),
        recipe.servings,
        servings,
      )
    }
  }

  rounds = plan.in_rounds(recipe, kitchen, servings)
  equipment = Equipment(kitchen, rounds)
  steps = write_rounds(rounds, equipment)
  seconds = rounds.sum(round => round.steps[round.steps.size - 1].end)
  Page {
    heading: [
      recipe.title,
      "Serves {servings}. Takes about {english.duration(seconds.round_up(300))}.",
    ],
    ingredients: shopping.note_rounding(
      shopping.list(steps.amounts()),
      scaling.ingredients_in(recipe),
      recipe.servings,
      servings,
    ),
    equipment: equipment.list(),
    steps,
  }
}

fn Page.text(self) -> Text {
  lines = @heading
    + bullets("Ingredients", @ingredients.map(entry => entry.text()))
    + bullets("Equipment", @equipment)
  "{lines.join("\n")}{@steps.text(shopping.keys_in_several_sizes(@ingredients))}\n"
}

pub fn compile(recipe: Recipe, kitchen: [Vessel], servings: Servings) -> Text {
  lay_out(recipe, kitchen, servings).text()
}
