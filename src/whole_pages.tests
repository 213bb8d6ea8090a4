// Pages for recipes that say which items are whole.
import ./amounts { Servings }
import ./cookware
import ./page_helpers { page_of }
import ./plan
import ./runs { Shortage }
import ./samples { for_two }

test "whole eggs are rounded, and are shared as usual once they're whisked" {
  file = """
    title: Omelettes
    serves: 4
    whole: eggs, egg yolk, Egg Whites
    fry in batches of 200 ml for 3 min as omelettes
      whisk
        1 egg
        2 egg yolks
        7 egg whites
        chop: 1 spring onion
    """
  expect page_of(file, 5) == """
    Omelettes
    Serves 5. Takes about 15 minutes.

    Ingredients
    - 1 1/4 spring onions
    - 1 egg, rounded down
    - 3 egg yolks, rounded up
    - 9 egg whites

    Equipment
    - small bowl (1 l)
    - frying pan (1.5 l)
    - knife and board
    - whisk
    - serving dishes

    Method
    1. Chop 1 1/4 spring onions.
    2. In the small bowl, whisk 1 egg, 3 egg yolks, 9 egg whites and the chopped spring onions.
    3. In the frying pan, fry a third of the egg mixture for 3 minutes, to make the omelettes (batch 1 of 3).
    4. Move the omelettes from the frying pan to a serving dish. In the frying pan, fry another third of the whisked egg mixture for 3 minutes, to make the omelettes (batch 2 of 3).
    5. Move the omelettes from the frying pan to a serving dish. In the frying pan, fry the rest of the whisked egg mixture for 3 minutes, to make the omelettes (batch 3 of 3).
    6. Serve all the omelettes.

    """
}

// The ingredient list of a recipe in which eggs are whole.
fn list_of(serves: Int, body: Str, servings: Servings, kitchen: Str = "bowl, 9 l") -> List<Text> {
  printed = page_of("title: Test\nserves: {serves}\nwhole: eggs\n{body}", servings, kitchen)
  printed.cut_text("Equipment").0.lines().filter_map(line => line.strip_prefix("- ")?.text())
}

test "a line is marked only if it's out by more than an eighth of the exact total" {
  expect list_of(9, "mix: 1 egg", 8) == ["1 egg"]
  expect list_of(900, "mix: 1 egg", 799) == ["1 egg, rounded up"]
  expect list_of(7, "mix: 1 egg", 8) == ["1 egg"]
  expect list_of(700, "mix: 1 egg", 801) == ["1 egg, rounded down"]
}

test "each amount is rounded on its own, and each size's total is judged on its own" {
  body = "mix\n  1 egg\n  1 egg\n  4 eggs (70 g each)\n  1 onion\n  1 pinch of salt"
  expect list_of(4, body, 6)
    == ["4 eggs, divided, rounded up", "6 eggs (70 g each)", "1 1/2 onions", "2 pinches of salt"]
  expect list_of(4, "mix\n  1 egg\n  3 eggs", 5) == ["5 eggs, divided"]
}

test "each round is rounded on its own, and their sum is judged" {
  omelette = "fry for 3 min\n  whisk\n    1 egg\n    400 ml milk"
  expect list_of(4, omelette, 4, "bowl, 300 ml\nfrying pan, 200 ml")
    == ["2 eggs, divided, rounded up", "400 ml milk, divided"]
}

test "six quails with nine figs make three portions" {
  file = """
    title: Quails with figs
    serves: 3
    whole: quails, figs
    fry for 12 min
      6 quails (250 g each)
      9 figs (50 g each)
      in 30 g butter
    """
  expect page_of(file, 3) == """
    Quails with figs
    Serves 3. Takes about 30 minutes.

    Ingredients
    - 6 quails (250 g each), divided
    - 9 figs (50 g each), divided
    - 30 g butter, divided

    Equipment
    - frying pan (1.5 l)
    - serving dishes

    Method
    1. In the frying pan, fry 4 quails and 6 figs in 20 g butter for 12 minutes (batch 1 of 2).
    2. Move the quail mixture from the frying pan to a serving dish. In the frying pan, fry 2 quails and 3 figs in 10 g butter for 12 minutes (batch 2 of 2).
    3. Serve all the quail mixture.

    """
}

test "what's too small to split by portions is measured once and shared by fractions" {
  body = "fry for 6 min\n  7 steaks (400 g each)\n  with 1 pinch of salt"
  printed = page_of("title: Test\nserves: 1\nwhole: steak\n{body}", 1)
  expect printed.contains("1. Measure out 1 pinch of salt.")
  expect printed.contains("fry 3 steaks with three sevenths of the measured salt for")
  expect printed.contains("fry 2 steaks with another two sevenths of the measured salt for")
  expect printed.contains("fry 2 steaks with the rest of the measured salt for")
}

test "a mixture's name goes by what's in all of its batches, however uneven they are" {
  (onions, noun) = each(("3/4 onion", "onion"), ("1 1/2 onions", "onions"))
  body = "top\n  fry for 6 min: {onions}\n  with 3 steaks (400 g each)"
  file = "title: Test\nserves: 1\nwhole: steak\n{body}"
  printed = page_of(file, 1, "frying pan, 1 l")
  expect printed.contains("Top the fried {noun} with 2 steaks (batch 1 of 2).")
  expect printed.contains("Top the fried {noun} (from step 3) with 1 steak (batch 2 of 2).")
}

test "a portion that fits nowhere is tried in rounds, though they take more whole items" {
  body = "fry for 6 min\n  4 steaks (400 g each)\n  1 onion"
  printed = page_of("title: Test\nserves: 4\nwhole: steak, onion\n{body}", 4, "frying pan, 1 l")
  expect printed.contains("- 4 steaks (400 g each), divided\n- 2 onions, divided, rounded up\n")
  expect printed.count("fry 2 steaks and 1 onion for") == 2
}

test "chickens that are too big for the tray are roasted one by one in the dish" {
  file = """
    title: Roast chicken
    serves: 4
    whole: chicken
    rest for 15 min
      roast at 200 C for 80 min
        1 chicken (1800 g each)
        with 1 tsp salt
    """
  expect page_of(file, 6) == """
    Roast chicken
    Serves 6. Takes about 3 hours 30 minutes.

    Ingredients
    - 2 chickens (1.8 kg each), divided, rounded up
    - 1 1/2 tsp salt, divided

    Equipment
    - baking dish (2.5 l)
    - serving dishes

    Method
    1. Heat the oven to 200°C.
    2. Once the oven is hot, in the baking dish, roast 1 chicken with 3/4 tsp salt at 200°C for 1 hour 20 minutes (batch 1 of 2). Then take the baking dish out of the oven.
    3. Rest the roasted chickens for 15 minutes (batch 1 of 2).
    4. Move the rested chickens from the baking dish to a serving dish. In the baking dish, roast 1 chicken with 3/4 tsp salt at 200°C for 1 hour 20 minutes (batch 2 of 2). Then take the baking dish out of the oven.
    5. Rest the roasted chickens (from step 4) for 15 minutes (batch 2 of 2).
    6. Serve all the rested chickens.

    """
}

test "a chicken that's too big for the frying pan goes in a saucepan, and may be halved" {
  file = """
    title: Chicken two ways
    serves: 4
    whole: chicken
    brown for 30 min as chicken
      1 chicken (1800 g each)
      in 30 g butter
    serve
      slice: half of the chicken
      the rest of the chicken
    """
  expect page_of(file, 4) == """
    Chicken two ways
    Serves 4. Takes about 35 minutes.

    Ingredients
    - 1 chicken (1.8 kg)
    - 30 g butter

    Equipment
    - large saucepan (4 l)
    - knife and board

    Method
    1. In the large saucepan, brown 1 chicken in 30 g butter for 30 minutes, to make the chicken.
    2. Slice half of the chicken (reserve the rest).
    3. Serve the sliced chicken and the rest of the chicken (from step 1).

    """
}

// The cookware that each batch of an operation is done in.
fn cookware_for(verb: Str, body: Str, kitchen: Str = cookware.home_kitchen) -> List<Text> {
  vessels = cookware.parse(kitchen)
  made = plan.make(for_two("whole: hen\n{body}"), vessels, 2)
  made.steps.filter_map(step => {
    :cook(index, some(place)) = step.action else return none
    if made.work.jobs[index].instruction.verb.name == verb {
      vessels[place.vessel].name
    } else {
      none
    }
  })
}

test "the first kind that holds a portion is used, though a later one would take fewer batches" {
  expect cookware_for("fry", "fry for 9 min: 2 hens (1500 g each)") == ["frying pan", "frying pan"]
  expect cookware_for("fry", "fry for 9 min: 2 hens (1501 g each)") == ["large saucepan"]
  expect cookware_for("roast", "roast at 200 C for 1 h: 3 hens (1 kg each)")
    == ["baking tray", "baking tray", "baking tray"]
}

test "a portion has to fit with all that's added to it" {
  body = "top\n  roast at 200 C for 1 h: 2 hens (1400 g each)\n  with 202 g gravy"
  expect cookware_for("roast", body) == ["baking dish", "baking dish"]
}

test "a kind is passed over for any work that has a choice" {
  kitchen = "bowl, 1 l\nbaking dish, 1 l\ncake tin, 2 l"
  expect cookware_for("marinate", "marinate for 1 h: 1 hen (2 kg each)", kitchen) == ["cake tin"]
  expect cookware_for("season", "season: 1 hen (2 kg each)", kitchen) fails Shortage { .. }
}

test "named cookware and batch limits are obeyed, even if a portion then fits nowhere" {
  clause = each("in baking tray", "in batches of 1799 ml")
  expect cookware_for(
    "roast",
    "roast {clause} at 200 C for 1 h: 2 hens (1800 g each)",
  ) fails Shortage { line: 4, .. }
}

test "a piece that can't be spared leaves hens in the first kind that holds one" {
  body = """
    serve
      pour
        toss: bake at 200 C for 1 h: 2 hens (1500 g each)
        over bake at 200 C for 1 h in baking tray: 500 g cod
      bake at 200 C for 1 h: 3500 g batter
    """
  kitchen = "baking dish, 1 l\n2 cake tins, 2 l\nbaking tray, 4 l"
  expect cookware_for("bake", body, kitchen).sorted()
    == ["baking tray", "baking tray", "cake tin", "cake tin"]
}

test "seven steaks are fried as three, two and two" {
  file = """
    title: Soy steaks
    serves: 1
    whole: steak
    fry for 6 min
      marinate for 30 min
        1 steak (400 g each)
        with 10 ml soy sauce
      in 5 g butter
    """
  expect page_of(file, 7) == """
    Soy steaks
    Serves 7. Takes about 55 minutes.

    Ingredients
    - 7 steaks (400 g each)
    - 70 ml soy sauce
    - 35 g butter, divided

    Equipment
    - large bowl (3 l)
    - frying pan (1.5 l)
    - serving dishes

    Method
    1. In the large bowl, marinate 7 steaks with 70 ml soy sauce for 30 minutes. Then take the large bowl out of the fridge.
    2. In the frying pan, fry 3 of the marinated steaks in 15 g butter for 6 minutes (batch 1 of 3).
    3. Move the fried steaks from the frying pan to a serving dish. In the frying pan, fry 2 of the marinated steaks in 10 g butter for 6 minutes (batch 2 of 3).
    4. Move the fried steaks from the frying pan to a serving dish. In the frying pan, fry the rest of the marinated steaks in 10 g butter for 6 minutes (batch 3 of 3).
    5. Serve all the fried steaks.

    """
}

test "half of four whole eggs is two of them" {
  file = """
    title: Egg salad
    serves: 4
    whole: eggs
    drain as hard-boiled eggs
      boil for 8 min
        4 eggs
        in 1 l water
    serve
      toss
        chop: half of the hard-boiled eggs
        200 g lettuce
      with the rest of the hard-boiled eggs
    """
  expect page_of(file, 4) == """
    Egg salad
    Serves 4. Takes about 15 minutes.

    Ingredients
    - 4 eggs
    - 1 l water
    - 200 g lettuce

    Equipment
    - small saucepan (1.5 l)
    - small bowl (1 l)
    - colander
    - knife and board

    Method
    1. In the small saucepan, boil 4 eggs in 1 l water for 8 minutes. Then take the small saucepan off the heat.
    2. Drain the boiled eggs, to make the hard-boiled eggs.
    3. Chop 2 of the hard-boiled eggs (reserve the rest).
    4. In the small bowl, toss the chopped hard-boiled eggs and 200 g lettuce.
    5. Serve the lettuce mixture with the rest of the hard-boiled eggs.

    """
}

// What the first two of three equal batches take, of some foods that have been tossed together.
fn shares_taken(foods: Str, clause: Str = "") -> List<Text> {
  body = "fry for 6 min\n  toss {clause}\n    {foods.replace(", ", "\n    ")}"
  page_of("title: Test\nserves: 1\nwhole: steak\n{body}", 1, "frying pan, 1 l\nbowl, 3 l")
    .lines()
    .filter_map(line => line.cut_text("pan, fry ").1?.cut_text(" of the ").0.text())
    .first_items(2)
    .map(text => text.text())
}

test "a number is given only for one name and size, in a phrase that ends in its plural" {
  steaks = "6 steaks (400 g each)"
  thirds: List<Text> = ["a third", "another third"]
  expect shares_taken(steaks) == ["2", "2"]
  expect shares_taken("3 steaks (800 g each)") == ["1", "1"]
  expect shares_taken("{steaks}, 90 g onion", "as Swiss Steaks") == ["2", "2"]
  expect shares_taken("{steaks}, 90 g onion") == thirds
  expect shares_taken(steaks, each("as beef", "as steak", "as beefsteaks")) == thirds
  expect shares_taken("3 steaks (400 g each), 3 steaks (300 g each)") == thirds
}

test "a share that's broken up keeps its fraction, even where a batch of it is a whole number" {
  file = """
    title: Test
    serves: 1
    whole: eggs, buns
    boil for 8 min as boiled eggs: 3 eggs
    serve
      fry for 2 min
        half of the boiled eggs
        3 buns (600 g each)
      the rest of the boiled eggs
    """
  expect page_of(file, 1).contains("fry a third of the boiled eggs and 2 buns for")
}
