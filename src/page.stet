// Compiles a recipe into the page that a cook reads.
import ./amounts { Servings }
import ./cookware { Vessel }
import ./english
import ./equipment { Equipment }
import ./method
import ./plan { Plan }
import ./prose { Prose }
import ./recipe { Recipe }
import ./shopping

fn bullets(heading: Str, items: [Text]) -> List<Text> {
  if items.is_empty() { return [] }
  var lines: List<Text> = ["", heading]
  for item in items { lines.push("- {item}") }
  lines
}

fn method_heading(rounds: [Plan], index: Int) -> Text {
  if rounds.size == 1 { return "Method" }
  heading =
    "Method, round {index + 1} of {rounds.size}: {rounds[index].servings.with_noun("serving")}"
  if index == 0 { heading } else { "{heading} (wash up first)" }
}

pub fn compile(recipe: Recipe, kitchen: [Vessel], servings: Servings) -> Text {
  rounds = plan.in_rounds(recipe, kitchen, servings)
  equipment = Equipment(kitchen, rounds)
  var steps = Prose(), next_number = 1
  for index, round in rounds {
    written = method.write(round, equipment, next_number)
    next_number += written.step_count
    steps.add_words("\n\n{method_heading(rounds, index)}")
    steps.append(take written.prose)
  }

  seconds = rounds.sum(round => round.steps[round.steps.size - 1].end)
  var lines: List<Text> = [
    recipe.title,
    "Serves {servings}. Takes about {english.duration(seconds.round_up(300))}.",
  ]
  lines.extend(bullets("Ingredients", shopping.list(steps.amounts())))
  lines.extend(bullets("Equipment", equipment.list()))
  "{lines.join("\n")}{steps.text()}\n"
}
