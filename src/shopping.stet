// The ingredient list, which is added up from what the steps use.
import ./amounts { Amount, Measure }
import ./ingredients { Ingredient }

// Grams of butter and spoons of butter are listed apart, since no conversion between them is exact.
pub data Item { name: Text, measure: Measure }

pub data Portion { item: Item, ticks: Int }

// Each item comes where it's first used.
pub fn totals(portions: [Portion]) -> Map<Item, Int> {
  // The list has every item that's used and no other, and each total is the exact sum.
  claim every item: Item {
    result.has(item) == portions.any(portion => portion.item == item)
  }

  claim every item, total in result {
    total == portions.sum(portion => if portion.item == item { portion.ticks } else { 0 })
  }

  var sums = Map<Item, Int>()
  for portion in portions { sums.get_or_insert(portion.item, 0) += portion.ticks }
  sums
}

fn item_of(ingredient: Ingredient) -> Item {
  Item { name: ingredients.key(ingredient.name), measure: ingredient.amount.measure }
}

// Returns a line for each item, which is spelled as it was when first used.
pub fn list(used: [Ingredient]) -> List<Text> {
  uses = used.group_by(ingredient => item_of(ingredient))
  portions =
    used.map(ingredient => Portion { item: item_of(ingredient), ticks: ingredient.amount.ticks })
  var lines = List<Text>()
  for item, ticks in totals(portions) {
    all = Ingredient { ..uses[item][0], amount: Amount { measure: item.measure, ticks } }
    lines.push("{all.text()}{if uses[item].size > 1 { ", divided" } else { "" }}")
  }

  lines
}
