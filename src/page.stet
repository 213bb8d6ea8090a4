// Compiles a recipe into the page that a cook reads.
import ./amounts { Servings }
import ./cookware { Vessel }
import ./english
import ./equipment { Equipment }
import ./method
import ./plan
import ./recipe { Recipe }
import ./shopping

fn bullets(heading: Str, items: [Text]) -> List<Text> {
  if items.is_empty() { return [] }
  var lines: List<Text> = ["", heading]
  for item in items { lines.push("- {item}") }
  lines
}

pub fn compile(recipe: Recipe, kitchen: [Vessel], servings: Servings) -> Text {
  made = plan.make(recipe, kitchen, servings)
  equipment = Equipment(kitchen, [made])
  written = method.write(made, equipment, 1)
  seconds = made.steps[made.steps.size - 1].end

  var lines: List<Text> = [
    recipe.title,
    "Serves {servings}. Takes about {english.duration(seconds.round_up(300))}.",
  ]
  lines.extend(bullets("Ingredients", shopping.list(written.used)))
  lines.extend(bullets("Equipment", equipment.list()))
  lines.extend(["", "Method"])
  lines.extend(written.steps)
  "{lines.join("\n")}\n"
}
