// Draws random recipes in random kitchens.
import random { Rng }
import ./amounts { Servings }

// The two files and the servings to ask for, with what a page has to agree with: how many the
// recipe serves, its whole names, and its ingredients and instructions as they're written.
pub data Dish {
  recipe_file: Text,
  kitchen_file: Text,
  servings: Servings,
  serves: Int,
  whole: List<Text>,
  ingredients: List<Text>,
  instructions: List<Text>,
}

const pantry: List<Text> = [
  "1 egg",
  "3 eggs",
  "1/2 onion",
  "2 onions",
  "125 g flour",
  "33.3 g sugar",
  "50 g brown sugar",
  "250 ml milk",
  "1 tbsp oil",
  "1/3 tsp oil",
  "1 pinch of salt",
  "2 g pepper",
  "150 g peppers",
  "1 onion (80 g each)",
  "1 leek (200 g each)",
  "2 leeks (0.2 kg each)",
  "1/2 leek (200 ml each)",
  "90 g leek",
]

// These are whole, in the recipes that say so.
const whole_names: List<Text> = ["egg", "steak"]

const whole_pantry: List<Text> = [
  "1 egg",
  "6 eggs",
  "1 steak (150 g each)",
  "3 steaks (150 g each)",
  "7 steaks (150 g each)",
  "2 steaks (300 g each)",
  "5 steaks (300 g each)",
]

const few_instructions: List<Text> = [
  "chop",
  "chop",
  "whisk",
  "whip",
  "stir",
  "fold",
  "drain",
  "fry for 3 min",
  "fry for 12 min",
  "fry in batches of 300 ml for 2 min",
  "simmer for 4 min",
  "simmer for 40 min",
  "chill for 1 h",
  "rest for 10 min",
  "bake at 180 C for 25 min",
  "roast at 200 C for 40 min",
  "bake in baking tray at 220 C for 8 min",
]

// Every verb but "serve", which can only come last, and every kind of clause.
const all_instructions: List<Text> = [
  "chop",
  "slice",
  "dice",
  "crush",
  "grate for 7 min",
  "peel",
  "measure",
  "roll",
  "shape",
  "add",
  "mix",
  "mix in saucepan",
  "stir",
  "stir for 90 s",
  "toss",
  "season",
  "pour",
  "spread",
  "sprinkle",
  "top",
  "drain",
  "gently fold",
  "whisk",
  "whisk in bowl",
  "beat until pale",
  "whip",
  "mash",
  "blend",
  "blend in batches of 400 ml",
  "rub",
  "knead",
  "layer",
  "layer in cake tin",
  "fry for 3 min",
  "brown in batches of 300 ml for 2 min",
  "toast for 30 s",
  "melt",
  "heat for 9 min until hot",
  "gently simmer for 40 min",
  "poach for 45 s",
  "boil for 4 min",
  "boil in frying pan for 11 min",
  "bake at 180 C for 25 min",
  "bake in saucepan at 220 C for 8 min",
  "roast at 180 C for 2 min",
  "roast at 200 C for 40 min",
  "chill for 1 h",
  "marinate for 3 min",
  "rest for 10 min",
  "cool for 2 min",
  "soak for 8 h",
]

// These are done a little at a time, with a few long waits to fall among their batches.
const batched_instructions: List<Text> = [
  "chop",
  "whisk",
  "fry in batches of 50 ml for 2 min",
  "fry in batches of 150 ml for 2 min",
  "boil in batches of 150 ml for 4 min",
  "cool in batches of 150 ml for 2 min",
  "bake in baking tray in batches of 150 ml at 180 C for 8 min",
  "simmer for 40 min",
  "chill for 2 h",
]

// Food from the fridge may be needed at once, in about an hour, or the next day.
const chilled_instructions: List<Text> = [
  "chop",
  "stir",
  "fry in batches of 150 ml for 20 min",
  "simmer for 58 min",
  "bake at 180 C for 25 min",
  "chill for 1 h",
  "chill in batches of 100 ml for 19 min",
  "chill in cake tin in batches of 150 ml for 30 min",
  "marinate for 12 h",
]

const few_roles: List<Text> = ["", "", "into ", "in ", "with "]
const all_roles: List<Text> = ["", "", "into ", "onto ", "over ", "to ", "in ", "with "]

// Few words make mixtures that are alike, and so are hard to name.
pub type Vocabulary = few | full | batched | chilled

const divisions: List<Text> = [
  "the",
  "half of the,the rest of the",
  "1/3 of the,1/4 of the,the rest of the",
  "2/5 of the,3/8 of the,the rest of the",
]

// `unused` has the shares of earlier trees that still have to go somewhere.
type Author {
  rng: Rng,
  vocabulary: Vocabulary,
  keeps_whole: Bool,
  text: Text = "",
  ingredients: List<Text> = [],
  instructions: List<Text> = [],
  unused: List<Text> = [],
}

fn Author.pick(edit self, choices: [Text]) -> Text { choices[@rng.below(choices.size)] }

fn Author.instruction(edit self, others: List<Text> = []) -> Text {
  instructions = match @vocabulary {
    :few => few_instructions
    :full => all_instructions
    :batched => batched_instructions
    :chilled => chilled_instructions
  }

  picked = @pick(instructions + others)
  @instructions.push(picked)
  picked
}

fn Author.inputs(edit self, depth: Int) {
  for position in 0..@rng.between(1, 3) {
    role = if position == 0 {
      ""
    } else {
      @pick(if @vocabulary == :few { few_roles } else { all_roles })
    }

    @text += "{"  ".repeat(depth)}{role}"
    if @rng.chance(0.2) and @unused.pop() is some(share) {
      @text += "{share}\n"
    } else if @keeps_whole and @rng.chance(0.25) {
      // A mixture of just one item is what's counted out by number.
      ingredient = @pick(whole_pantry)
      @ingredients.push(ingredient)
      @text += "{@pick(["peel", "measure", "season", "toss"])}: {ingredient}\n"
    } else if @rng.below(4) >= depth {
      @text += "{@instruction()}\n"
      @inputs(depth + 1)
    } else {
      ingredient = @pick(if @keeps_whole and @rng.chance(0.2) { whole_pantry } else { pantry })
      @ingredients.push(ingredient)
      @text += "{ingredient}\n"
    }
  }
}

fn Author.recipe(edit self) {
  for name in ["sauce", "white sauce"] {
    if @rng.chance(0.6) { continue }
    (head, until) = @instruction().cut_text(" until ")
    @text += "{head} as {name}{if until is some(words) { " until {words}" } else { "" }}\n"
    @inputs(1)

    // Peeling has no batches, so a cook can tell the recipe's own shares from those of a batch.
    prefix = if @keeps_whole { "peel: " } else { "" }
    for share in @pick(divisions).split(',') { @unused.push("{prefix}{share} {name}") }
  }

  @text += "{@instruction(["serve", "serve", "serve"])}\n"
  @inputs(1)
  for share in @unused { @text += "  {share}\n" }
}

fn Author.kitchen(edit self) -> Text {
  var lines = List<Text>()
  for name in [
    "large bowl", "small bowl", "saucepan", "frying pan", "baking dish", "baking tray", "cake tin",
  ] {
    if name != "large bowl" and name != "baking tray" and @rng.chance(0.15) { continue }
    lines.push("{@pick(["1", "1", "2", "3"])} {name}, {@pick(["500 ml", "1 l", "2.5 l", "6 l"])}")
  }

  lines.join("\n")
}

pub fn draw(seed: Int, vocabulary: Vocabulary, keeps_whole: Bool) -> Dish {
  var author = Author { rng: random.new(seed), vocabulary, keeps_whole }
  serves = [1, 1, 3, 4][author.rng.below(4)]
  servings: Servings = author.rng.between(1, 7)
  author.recipe()
  kitchen_file = author.kitchen()
  whole = whole_names.filter(name => keeps_whole and author.text.contains(name))
  whole_line = if whole.is_empty() { "" } else { "whole: {whole.join(", ")}" }
  Dish {
    recipe_file: "title: Test\nserves: {serves}\n{whole_line}\n{author.text}",
    kitchen_file,
    servings,
    serves,
    whole,
    ingredients: author.ingredients,
    instructions: author.instructions,
  }
}
