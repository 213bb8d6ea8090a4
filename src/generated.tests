// Random recipes in random kitchens.
import random { Rng }
import ./amounts { Servings }
import ./cookware
import ./repeat_model
import ./page
import ./page_helpers { numbered_steps }
import ./plan { Plan }
import ./cook
import ./recipe { Role }
import ./runs { Shortage }
import ./verbs { Verb }

const pantry: List<Text> = [
  "1 egg",
  "3 eggs",
  "1/2 onion",
  "2 onions",
  "125 g flour",
  "33.3 g sugar",
  "50 g brown sugar",
  "250 ml milk",
  "1 tbsp oil",
  "1/3 tsp oil",
  "1 pinch of salt",
  "2 g pepper",
  "150 g peppers",
  "1 onion (80 g each)",
  "1 leek (200 g each)",
  "2 leeks (0.2 kg each)",
  "1/2 leek (200 ml each)",
  "90 g leek",
]

// These are whole, in the recipes that say so.
const whole_names: List<Text> = ["egg", "steak"]

const whole_pantry: List<Text> = [
  "1 egg",
  "6 eggs",
  "1 steak (150 g each)",
  "3 steaks (150 g each)",
  "7 steaks (150 g each)",
  "2 steaks (300 g each)",
  "5 steaks (300 g each)",
]

const few_instructions: List<Text> = [
  "chop",
  "chop",
  "whisk",
  "whip",
  "stir",
  "fold",
  "drain",
  "fry for 3 min",
  "fry for 12 min",
  "fry in batches of 300 ml for 2 min",
  "simmer for 4 min",
  "simmer for 40 min",
  "chill for 1 h",
  "rest for 10 min",
  "bake at 180 C for 25 min",
  "roast at 200 C for 40 min",
  "bake in baking tray at 220 C for 8 min",
]

// Every verb but "serve", which can only come last, and every kind of clause.
const all_instructions: List<Text> = [
  "chop",
  "slice",
  "dice",
  "crush",
  "grate for 7 min",
  "peel",
  "measure",
  "roll",
  "shape",
  "add",
  "mix",
  "mix in saucepan",
  "stir",
  "stir for 90 s",
  "toss",
  "season",
  "pour",
  "spread",
  "sprinkle",
  "top",
  "drain",
  "gently fold",
  "whisk",
  "whisk in bowl",
  "beat until pale",
  "whip",
  "mash",
  "blend",
  "blend in batches of 400 ml",
  "rub",
  "knead",
  "layer",
  "layer in cake tin",
  "fry for 3 min",
  "brown in batches of 300 ml for 2 min",
  "toast for 30 s",
  "melt",
  "heat for 9 min until hot",
  "gently simmer for 40 min",
  "poach for 45 s",
  "boil for 4 min",
  "boil in frying pan for 11 min",
  "bake at 180 C for 25 min",
  "bake in saucepan at 220 C for 8 min",
  "roast at 180 C for 2 min",
  "roast at 200 C for 40 min",
  "chill for 1 h",
  "marinate for 3 min",
  "rest for 10 min",
  "cool for 2 min",
  "soak for 8 h",
]

// These are done a little at a time, with a few long waits to fall among their batches.
const batched_instructions: List<Text> = [
  "chop",
  "whisk",
  "fry in batches of 50 ml for 2 min",
  "fry in batches of 150 ml for 2 min",
  "boil in batches of 150 ml for 4 min",
  "cool in batches of 150 ml for 2 min",
  "bake in baking tray in batches of 150 ml at 180 C for 8 min",
  "simmer for 40 min",
  "chill for 2 h",
]

// Food from the fridge may be needed at once, in about an hour, or the next day.
const chilled_instructions: List<Text> = [
  "chop",
  "stir",
  "fry in batches of 150 ml for 20 min",
  "simmer for 58 min",
  "bake at 180 C for 25 min",
  "chill for 1 h",
  "chill in batches of 100 ml for 19 min",
  "chill in cake tin in batches of 150 ml for 30 min",
  "marinate for 12 h",
]

const few_roles: List<Text> = ["", "", "into ", "in ", "with "]
const all_roles: List<Text> = ["", "", "into ", "onto ", "over ", "to ", "in ", "with "]

// Few words make mixtures that are alike, and so are hard to name.
type Vocabulary = few | full | batched | chilled

const divisions: List<Text> = [
  "the",
  "half of the,the rest of the",
  "1/3 of the,1/4 of the,the rest of the",
  "2/5 of the,3/8 of the,the rest of the",
]

// `unused` has the shares of earlier trees that still have to go somewhere.
type Author {
  rng: Rng,
  vocabulary: Vocabulary,
  keeps_whole: Bool,
  text: Text = "",
  written: List<Text> = [],
  settings: Set<cook.Setting> = Set(),
  unused: List<Text> = [],
}

fn Author.pick(edit self, choices: [Text]) -> Text { choices[@rng.below(choices.size)] }

fn Author.instruction(edit self, others: List<Text> = []) -> Text {
  instructions = match @vocabulary {
    :few => few_instructions
    :full => all_instructions
    :batched => batched_instructions
    :chilled => chilled_instructions
  }

  picked = @pick(instructions + others)
  cook.note_setting(picked, edit @settings)
  picked
}

fn Author.inputs(edit self, depth: Int) {
  for position in 0..@rng.between(1, 3) {
    role = if position == 0 {
      ""
    } else {
      @pick(if @vocabulary == :few { few_roles } else { all_roles })
    }

    @text += "{"  ".repeat(depth)}{role}"
    if @rng.chance(0.2) and @unused.pop() is some(share) {
      @text += "{share}\n"
    } else if @keeps_whole and @rng.chance(0.25) {
      // A mixture of just one item is what's counted out by number.
      ingredient = @pick(whole_pantry)
      @written.push(ingredient)
      @text += "{@pick(["peel", "measure", "season", "toss"])}: {ingredient}\n"
    } else if @rng.below(4) >= depth {
      @text += "{@instruction()}\n"
      @inputs(depth + 1)
    } else {
      ingredient = @pick(if @keeps_whole and @rng.chance(0.2) { whole_pantry } else { pantry })
      @written.push(ingredient)
      @text += "{ingredient}\n"
    }
  }
}

fn Author.recipe(edit self) {
  for name in ["sauce", "white sauce"] {
    if @rng.chance(0.6) { continue }
    (head, until) = @instruction().cut_text(" until ")
    @text += "{head} as {name}{if until is some(words) { " until {words}" } else { "" }}\n"
    @inputs(1)

    // Peeling has no batches, so a cook can tell the recipe's own shares from those of a batch.
    prefix = if @keeps_whole { "peel: " } else { "" }
    for share in @pick(divisions).split(',') { @unused.push("{prefix}{share} {name}") }
  }

  @text += "{@instruction(["serve", "serve", "serve"])}\n"
  @inputs(1)
  for share in @unused { @text += "  {share}\n" }
}

fn Author.kitchen(edit self) -> Text {
  var lines = List<Text>()
  for name in [
    "large bowl", "small bowl", "saucepan", "frying pan", "baking dish", "baking tray", "cake tin",
  ] {
    if name != "large bowl" and name != "baking tray" and @rng.chance(0.15) { continue }
    lines.push("{@pick(["1", "1", "2", "3"])} {name}, {@pick(["500 ml", "1 l", "2.5 l", "6 l"])}")
  }

  lines.join("\n")
}

// One cook does one thing at a time, takes each pan off the heat on the second, and bakes only in
// an oven that has been at the right temperature for ten minutes.
fn expect_good_timing(round: Plan) {
  var now = 0, oven: Int? = none, hot_at = 0, due = Map<Int, Int>()
  for step in round.steps {
    expect now <= step.start <= step.end
    now = step.end
    match step.action {
      :heat_oven(celsius) => {
        expect due.all((job, _) => round.work.jobs[job].instruction.celsius is none)
        oven = celsius
        hot_at = now + 600
      }
      :turn_oven_off => {
        expect due.all((job, _) => round.work.jobs[job].instruction.celsius is none)
        oven = none
      }
      :cook(index, _) => {
        told = round.work.jobs[index].instruction
        if told.celsius is not none { expect told.celsius == oven and step.start >= hot_at }
        if told.verb is :simmer | :poach | :boil | :bake | :roast {
          due[index] = now + (told.seconds else 0)
        }
      }
      :end_wait(index, _) => if due.swap_remove(index) is some(time) { expect step.start == time }
    }
  }

  expect due.is_empty()
}

// For each wait in the fridge, in the order that they end, whether some step takes the food more
// than an hour after its time was up.
fn long_stands(round: Plan) -> List<Bool> {
  jobs = round.work.jobs
  round.steps.filter_map(ending => {
    :end_wait(index, _) = ending.action else return none
    job = jobs[index]
    if job.instruction.verb is not :chill | :marinate { return none }
    begun = round.steps.first_where(step => step.action is :cook(other, _) and other == index)
      else panic("a wait is begun")
    round.steps.any(step => {
      step.action is :cook(user, _)
        and jobs[user].mixtures().has(job.makes)
        and step.start - begun.end - (job.instruction.seconds else 0) > 3600
    })
  })
}

// How far NOTES.md lets a scaled amount of an item be from the exact one, in 1200ths of its unit.
fn leeway(item: Str, exact: F64) -> F64 {
  (share, finest) = match item.cut_last(' ').1 else "" {
    "metric" => (0.05, 12.0)
    "spoons" => (0.125, 150.0)
    "items" => (0.125, 300.0)
    else => (0.0, 1200.0)
  }

  if exact < finest { finest - exact } else { max(exact * share, finest / 2.0) }
}

// The list has just what the recipe does, scaled for each round. It's exact unless some round isn't
// a multiple of the recipe.
fn expect_scaled(
  reading: cook.Reading,
  written: [Text],
  whole: [Text],
  serves: Int,
  rounds: [Plan],
) {
  listed = reading.listed
  var exact = Map<Text, F64>(), allowed = Map<Text, F64>(), rounded = Map<Text, F64>()
  for ingredient in written {
    var alone = cook.Totals()
    _ = cook.weigh(ingredient, edit alone)
    for item, amount in alone {
      for round in rounds {
        scaled = F64(amount * round.servings) / F64(serves)
        exact.get_or_insert(item, 0.0) += scaled
        if whole.has(item.cut(' ').0) {
          rounded.get_or_insert(item, 0.0) += max((scaled / 1200.0).round(), 1.0) * 1200.0
        }

        allowed.get_or_insert(item, 0.0) += if round.servings % serves == 0 {
          0.0
        } else {
          leeway(item, scaled)
        }
      }
    }
  }

  expect listed.size == exact.size
  for item, amount in exact {
    excess = F64(listed[item]) - amount
    is_far_out = rounded.has(item) and excess.abs() > amount / 8.0 + 0.001
    expect (reading.roundings.get(item) else "")
      == if not is_far_out { "" } else if excess > 0.0 { "up" } else { "down" }
    if rounded.get(item) is some(total) {
      expect F64(listed[item]) == total
    } else {
      expect excess.abs() <= allowed[item] + 0.001
    }
  }
}

// Returns the page, or none if the kitchen can't make the dish.
fn try_dish(seed: Int, vocabulary: Vocabulary, keeps_whole: Bool = false) -> Text? {
  var author = Author { rng: random.new(seed), vocabulary, keeps_whole }
  serves = [1, 1, 3, 4][author.rng.below(4)]
  servings: Servings = author.rng.between(1, 7)
  author.recipe()
  whole = whole_names.filter(name => keeps_whole and author.text.contains(name))
  whole_line = if whole.is_empty() { "" } else { "whole: {whole.join(", ")}" }
  dish = recipe.parse("title: Test\nserves: {serves}\n{whole_line}\n{author.text}")
  kitchen = cookware.parse(author.kitchen())
  rounds = plan.in_rounds(dish, kitchen, servings) catch Shortage(_) { return none }
  for round in rounds { expect_good_timing(round) }

  printed = page.compile(dish, kitchen, servings)
  expect rounds.sum(round => round.servings) == servings
  expect numbered_steps(printed) == repeat_model.cut_down(rounds, kitchen)
  reading = cook.follow_page(printed, whole)
  expect reading.settings == author.settings
  expect reading.stays_cold == rounds.flat_map(round => long_stands(round))
  expect_scaled(reading, author.written, whole, serves, rounds)
  printed
}

test "a cook can follow any page to the letter" (seed: u32) {
  _ = try_dish(seed, each(Vocabulary.all))
}

test "most dishes can be made, and between them they use every kind of sentence" {
  set_time_limit(120s)
  pages = List.filled_by(400, seed => seed).filter_map(seed => try_dish(seed, :few))
  expect pages.size >= 300
  for sign in [
    "(batch", "round 2", "reserve", "from step ", "from steps", "easure out", "ash the",
    "wire rack", "serving dish", "Meanwhile", "About", "second", "oven off", "each) and",
  ] {
    expect pages.count(printed => printed.contains(sign)) >= 5
  }
}

test "between them, the dishes use every verb and every role" {
  set_time_limit(120s)
  pages = List
    .filled_by(400, seed => seed)
    .filter_map(seed => try_dish(seed, :full))
    .map(printed => printed.lower_ascii())
  expect pages.size >= 250
  for word in Verb.all.map(verb => "{verb.name}") + Role.all[1..].map(role => "{role.word} the") {
    expect pages.count(printed => printed.contains(" {word} ")) >= 5
  }
}

test "a cook who follows a page never has to cut a whole item" (seed: u32) {
  _ = try_dish(seed, each(Vocabulary.all), keeps_whole: true)
}

test "dishes with whole items are often rounded, counted out and batched unevenly" {
  set_time_limit(120s)
  pages =
    List.filled_by(400, seed => seed).filter_map(seed => try_dish(seed, :full, keeps_whole: true))
  expect pages.size >= 200
  for sign in ["rounded up", "rounded down", " 1 of the ", " 2 of the ", "sevenths", "round 2"] {
    expect pages.count(printed => printed.contains(sign)) >= 5
  }
}

test "dishes with small batches often say \"Repeat\", in every setting" {
  set_time_limit(120s)
  pages = List.filled_by(200, seed => seed).filter_map(seed => try_dish(seed, :batched))
  shortened = pages.filter(printed => printed.contains("Repeat"))
  expect shortened.size >= 50
  for sign in [
    "3 and 4.", "round 2", "reserve", "from steps", "time in step", "oven off", "batch before",
  ] {
    expect shortened.count(printed => printed.contains(sign)) >= 3
  }
}

test "chilled food is often kept cold, wherever it's moved to" {
  set_time_limit(120s)
  pages = List.filled_by(300, seed => seed).filter_map(seed => try_dish(seed, :chilled))
  cold = pages.filter(printed => printed.contains("until it's needed"))
  for sign in [
    "Then keep",
    "is up, keep",
    "out of the fridge",
    "Keep the serving dish",
    "Keep the large bowl",
    "Repeat",
    "round 2",
  ] {
    expect cold.count(printed => printed.contains(sign)) >= 3
  }
}
