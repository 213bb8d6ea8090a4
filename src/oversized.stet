// Words the refusal of a run whose whole items fit in none of its cookware.
import ./amounts { Amount, one }
import ./cookware { Vessel }
import ./english
import ./ingredients { Ingredient }
import ./recipe { Recipe }
import ./runs { Run, Shortage }
import ./scaling
import ./shopping { Item }
import ./whole_counts

// Words the whole items in one portion, as in "2 quails (250 g each) and 3 figs".
fn portion_text(recipe: Recipe, whole_inputs: [(Item, Int)]) -> Text {
  portion_count =
    whole_counts.most_portions(whole_inputs) else panic("only work with whole items has portions")
  written = scaling.ingredients_in(recipe).group_by(ingredient => shopping.item_of(ingredient))
  in_portion = whole_inputs.map(((item, count)) => Ingredient {
    ..written[item][0],
    amount: Amount { measure: :count, ticks: count / portion_count * one },
  })

  english.series(shopping.list(in_portion).map(entry => entry.total.text_with_size()))
}

// `whole_inputs` has the whole items that go into the run, with a count for each input.
pub fn refusal(
  recipe: Recipe,
  run: Run,
  whole_inputs: [(Item, Int)],
  kitchen: [Vessel],
) -> Shortage {
  first = recipe.operations[run.operations[0]]
  is_limited = run.batch_limit(recipe) is some(limit)
    and kitchen.any(vessel => run.kinds.has(vessel.kind) and vessel.capacity > limit)
  nouns = run.kinds.map(kind => kind.noun).join(" or ")
  holder = if is_limited { "batch of this size" } else { nouns }
  Shortage {
    line: first.line,
    message: "no {holder} holds a portion that keeps {portion_text(recipe, whole_inputs)} whole",
  }
}
