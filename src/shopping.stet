// The ingredient list, which is added up from what the steps use.
import ./amounts { Amount, Measure, Servings }
import ./ingredients { Ingredient }

// Grams of butter and spoons of butter are listed apart, since no conversion between them is exact.
// So are large tins and small ones.
pub data Item { key: Text, measure: Measure, size: Amount? }

pub spec fn is_item(ingredient: Ingredient, item: Item) -> Bool {
  ingredient.key == item.key
    and ingredient.amount.measure == item.measure
    and ingredient.size == item.size
}

pub spec fn ticks_of(ingredient: Ingredient, item: Item) -> Int {
  if is_item(ingredient, item) { ingredient.amount.ticks } else { 0 }
}

pub spec fn total_of(all: [Ingredient], item: Item) -> Int {
  all.sum(ingredient => ticks_of(ingredient, item))
}

pub fn item_of(ingredient: Ingredient) -> Item {
  Item { key: ingredient.key, measure: ingredient.amount.measure, size: ingredient.size }
}

// Each item comes where it's first used.
pub fn totals(used: [Ingredient]) -> Map<Item, Int> {
  // The list has every item that's used and no other, and each total is the exact sum.
  claim every item: Item {
    result.has(item) == used.any(ingredient => is_item(ingredient, item))
  }

  claim every item: Item { (result.get(item) else 0) == total_of(used, item) }

  var sums = Map<Item, Int>()
  for ingredient in used {
    sums.get_or_insert(item_of(ingredient), 0) += ingredient.amount.ticks
  }

  sums
}

pub table Rounding | note: Str {
  unremarked       | ""
  up               | ", rounded up"
  down             | ", rounded down"
}

// A line of the list. It's divided if it's used more than once.
pub data Entry { total: Ingredient, is_divided: Bool, rounding: Rounding = :unremarked }

pub fn Entry.text(self) -> Text {
  "{@total.text_with_size()}{if @is_divided { ", divided" } else { "" }}{@rounding.note}"
}

// How much of an item the list says to buy.
pub spec fn listed(entries: [Entry], item: Item) -> Int {
  entries.sum(entry => ticks_of(entry.total, item))
}

// Returns an entry for each item, which is spelled as it was when first used.
pub fn list(used: [Ingredient]) -> List<Entry> {
  claim every item: Item { listed(result, item) == total_of(used, item) }
  claim every item: Item { result.count(entry => is_item(entry.total, item)) <= 1 }
  claim every entry in result {
    used.any(
      ingredient => ingredient.key == entry.total.key and ingredient.name == entry.total.name
    )
  }

  uses = used.group_by(ingredient => item_of(ingredient))
  var entries = List<Entry>()
  for item, ticks in totals(used) {
    total = Ingredient { ..uses[item][0], amount: Amount { measure: item.measure, ticks } }
    entries.push(Entry { total, is_divided: uses[item].size > 1 })
  }

  entries
}

// A whole item is marked just if it's over 9/8 or under 7/8 of the `written` total, scaled exactly.
pub spec fn is_marked(entry: Entry, written: Int, from: Int, to: Int) -> Bool {
  total = entry.total
  (entry.rounding == :up) == (total.is_whole and 8 * total.amount.ticks * from > 9 * written * to)
    and (entry.rounding == :down)
      == (total.is_whole and 8 * total.amount.ticks * from < 7 * written * to)
}

// Compares a total for `to` servings with the `written` one, which is for `from`.
fn rounding_of(total: Int, written: Int, from: Servings, to: Servings) -> Rounding {
  require written >= 0
  claim (result == :up) == (8 * total * from > 9 * written * to)
  claim (result == :down) == (8 * total * from < 7 * written * to)

  exact = i128(written) * to
  excess = i128(total) * from - exact
  if 8 * excess.abs() <= exact { :unremarked } else if excess > 0 { :up } else { :down }
}

// Marks the whole items that are more than an eighth away from the recipe's, scaled exactly.
pub fn note_rounding(
  entries: [Entry],
  written: [Ingredient],
  from: Servings,
  to: Servings,
) -> List<Entry> {
  claim every item: Item { listed(result, item) == listed(entries, item) }
  claim every entry in result {
    is_marked(entry, total_of(written, item_of(entry.total)), from, to)
  }

  originals = totals(written)
  entries.map(entry => Entry {
    ..entry,
    rounding: if entry.total.is_whole {
      rounding_of(entry.total.amount.ticks, originals[item_of(entry.total)], from, to)
    } else {
      :unremarked
    },
  })
}

spec fn counted_lines(entries: [Entry], key: Text) -> Int {
  entries.count(entry => entry.total.amount.measure == :count and entry.total.key == key)
}

// The keys of the counted names that are on several lines, which only their sizes tell apart.
pub fn keys_in_several_sizes(entries: [Entry]) -> Set<Text> {
  claim every key: Text { result.has(key) == (counted_lines(entries, key) > 1) }

  var seen = Set<Text>(), repeated = Set<Text>()
  for at, entry in entries {
    invariant every key: Text {
      seen.has(key) == (counted_lines(entries[..at], key) > 0)
        and repeated.has(key) == (counted_lines(entries[..at], key) > 1)
    }

    if entry.total.amount.measure != :count { continue }
    if seen.has(entry.total.key) { repeated.add(entry.total.key) }
    seen.add(entry.total.key)
  }

  repeated
}
