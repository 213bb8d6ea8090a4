// Random food for the oven, of known sizes, among random ovenware. The right answer is found by
// naming the cookware in the recipe, which leaves the program no choice.
import random { Rng }
import ./amounts { Servings }
import ./cookware { Vessel }
import ./page
import ./plan
import ./cook
import ./recipe { Recipe }
import ./runs { Shortage }

const for_roasting: List<Text> = ["baking tray", "baking dish"]
const for_baking: List<Text> = ["baking dish", "cake tin", "baking tray"]

// One thing that's roasted or baked. Its amounts are for one serving.
data Food {
  name: Text,
  is_roasted: Bool,
  grams: Int,
  is_chilled_first: Bool,
  batch_ml: Int?,
  added_grams: Int?,  // Stirred in once it's cooked.
  is_chilled_last: Bool,
}

data Piece { name: Text, kind: Text, count: Int, ml: Int }

// The foods come together under `verb`.
data Meal { verb: Text, foods: List<Food>, pieces: List<Piece>, servings: Servings }

// Sizes are in steps of 250, so that a piece is often exactly full.
fn draw_food(edit rng: Rng, name: Str) -> Food {
  Food {
    name,
    is_roasted: rng.chance(0.5),
    grams: 250 * rng.between(1, 6),
    is_chilled_first: rng.chance(0.2),
    batch_ml: if rng.chance(0.15) { 250 * rng.between(2, 10) } else { none },
    added_grams: if rng.chance(0.3) { 250 } else { none },
    is_chilled_last: rng.chance(0.2),
  }
}

fn draw_meal(edit rng: Rng, verb: Str, food_count: Int) -> Meal {
  var foods = List<Food>(), pieces = List<Piece>()
  for name in ["lamb", "squash", "cod"][..food_count] { foods.push(draw_food(edit rng, name)) }

  for kind in for_baking {
    for color in ["red", "blue"] {
      is_required = color == "red" and kind == "baking tray"
      if not is_required and rng.chance(if color == "red" { 0.1 } else { 0.8 }) { continue }
      count = rng.between(1, 2)
      pieces.push(Piece { name: "{color} {kind}", kind, count, ml: 250 * rng.between(2, 12) })
    }
  }

  rng.shuffle(edit pieces)
  Meal { verb, foods, pieces, servings: rng.between(1, 2) }
}

fn Food.outline(self, kind: Str?) -> List<Text> {
  var head: Text = if @is_roasted {
    "roast at 200 C for 40 min"
  } else {
    "bake at 180 C for 25 min"
  }

  if kind is some(named) { head += " in {named}" }
  if @batch_ml is some(ml) { head += " in batches of {ml} ml" }
  if @is_chilled_first { head += ": chill for 1 h" }

  var lines: List<Text> = ["{head}: {@grams} g {@name}"]
  if @added_grams is some(grams) { lines = ["stir", "  {lines[0]}", "  with {grams} g flour"] }
  if @is_chilled_last { lines = ["chill for 1 h"] + lines.map(line => "  {line}") }
  lines
}

// With no `kinds`, the recipe names no cookware.
fn Meal.recipe(self, kinds: [Text] = []) -> Recipe {
  var text = "title: Test\nserves: 1\n{@verb}\n"
  for index, food in @foods {
    for line in food.outline(kinds.get(index).map(kind => kind[..])) { text += "  {line}\n" }
  }

  recipe.parse(text)
}

fn Meal.kitchen(self, bowls: Str) -> List<Vessel> {
  lines = @pieces.map(piece => "{piece.count} {piece.name}, {piece.ml} ml")
  cookware.parse("{lines.join("\n")}\n{bowls}")
}

fn Food.total_grams(self) -> Int { @grams + (@added_grams else 0) }

// The most that a food's piece has to hold for one serving. An operation that has a batch limit
// shares its piece with no other, and the foods are stirred together in the first that can be
// shared.
fn Meal.fullest(self, food: Food) -> Int {
  if food.batch_ml is not none { return food.grams }
  host = @foods.first_where(other => {
    other.batch_ml is none or other.added_grams is not none or other.is_chilled_last
  })

  is_host = @verb == "stir" and host?.name == food.name
  if is_host { @foods.sum(other => other.total_grams()) } else { food.total_grams() }
}

// The kinds in which a food can be cooked in one go, best first.
fn Meal.whole_in(self, food: Food) -> List<Text> {
  ml = @servings * @fullest(food)
  if food.batch_ml is some(limit) and ml > limit { return [] }
  order = if food.is_roasted { for_roasting } else { for_baking }
  order.filter(kind => @pieces.any(piece => piece.kind == kind and piece.ml >= ml))
}

// The kind for its batches. Chilling it in the same piece puts the baking dish first.
fn Meal.batches_in(self, food: Food) -> Text {
  prefers_tray = food.is_roasted and not (food.is_chilled_last and food.batch_ml is none)
  order = if prefers_tray { for_roasting } else { for_baking }
  order.first_where(kind => {
    @pieces.any(piece => piece.kind == kind) and not (food.is_roasted and kind == "cake tin")
  }) else panic("there's always a tray")
}

test "with bowls to spare, food goes whole into the first ovenware that holds it" (seed: u32) {
  var rng = random.new(seed)
  meal = draw_meal(edit rng, each("serve", "whisk in bowl", "stir"), 1 + seed % 3)
  kitchen = meal.kitchen("9 bowls, 20 l")
  kinds = meal.foods.map(food => meal.whole_in(food).first() else meal.batches_in(food))

  printed = page.compile(meal.recipe(), kitchen, meal.servings)
  expect printed == page.compile(meal.recipe(kinds), kitchen, meal.servings)
  _ = cook.follow_page(printed)
  if meal.foods.all(food => not meal.whole_in(food).is_empty()) {
    expect not printed.contains("(batch")
  }
}

// How many of the foods are cooked in batches, or none if the dish can't be made in one round.
fn split_count(dish: Recipe, kitchen: [Vessel], servings: Servings) -> Int? {
  made = plan.make(dish, kitchen, servings) catch Shortage(_) { return none }
  made.work.jobs.count(job => job.instruction.celsius is not none and job.batch == 1)
}

// Every way to give each food a kind that holds it all, or the kind for its batches.
fn Meal.namings(self) -> List<List<Text>> {
  var namings: List<List<Text>> = [[]]
  for food in @foods {
    var kinds = @whole_in(food)
    kinds.push_unique(@batches_in(food))
    namings = namings.flat_map(earlier => kinds.map(kind => earlier + [kind]))
  }

  namings
}

// Returns whether the dish was made although the first choices of ovenware wouldn't do.
fn try_tight_kitchen(seed: Int) -> Bool {
  var rng = random.new(seed)
  meal = draw_meal(edit rng, if seed % 3 == 0 { "stir" } else { "chop" }, 3)
  kitchen = meal.kitchen(["", "", "bowl, 1 l", "bowl, 3 l"][rng.below(4)])
  namings = meal.namings()
  counts = namings.map(kinds => split_count(meal.recipe(kinds), kitchen, meal.servings))

  // If the first choices are the usual kinds, no food has outgrown one, and nothing else is tried.
  is_usual = namings[0] == meal.foods.map(food => meal.batches_in(food))
  fewest = if is_usual { counts[0] } else { counts.filter_map(count => count).min() }
  expect split_count(meal.recipe(), kitchen, meal.servings) == fewest
  if fewest is none { return false }

  printed = page.compile(meal.recipe(), kitchen, meal.servings)
  _ = cook.follow_page(printed)
  if counts[0] is none { return true }
  expect printed == page.compile(meal.recipe(namings[0]), kitchen, meal.servings)
  false
}

test "in a tight kitchen, the dish is still made, with as little split as can be" (seed: u32) {
  _ = try_tight_kitchen(seed)
}

test "tight kitchens often rule out the first choices of ovenware" {
  set_time_limit(120s)
  expect List.filled_by(400, seed => seed).count(seed => try_tight_kitchen(seed)) >= 10
}

// The page, or why there's none.
fn outcome(dish: Recipe, kitchen: [Vessel], servings: Servings) -> Text {
  page.compile(dish, kitchen, servings) catch Shortage(shortage) { "{shortage}" }
}

test "food from the oven is whisked just as if the recipe had named a bowl" (seed: u32) {
  var rng = random.new(seed)
  meal = draw_meal(edit rng, ["blend", "whisk", "beat", "whip"][rng.below(4)], rng.between(1, 3))
  kitchen = meal.kitchen(["", "bowl, 1 l", "9 bowls, 20 l"][rng.below(3)])
  expect outcome(meal.recipe(), kitchen, meal.servings)
    == outcome(Meal { ..meal, verb: "{meal.verb} in bowl" }.recipe(), kitchen, meal.servings)
}
