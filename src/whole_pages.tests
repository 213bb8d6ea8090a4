// Pages for recipes that say which items are whole.
import ./amounts { Servings }
import ./cookware
import ./page
import ./recipe

fn page_of(file: Str, servings: Servings, kitchen: Str = cookware.home_kitchen) -> Text {
  page.compile(recipe.parse(file), cookware.parse(kitchen), servings)
}

test "whole eggs are rounded, and are shared as usual once they're whisked" {
  file = """
    title: Omelettes
    serves: 4
    whole: eggs, egg yolk, Egg Whites
    fry in batches of 200 ml for 3 min as omelettes
      whisk
        1 egg
        2 egg yolks
        7 egg whites
        chop: 1 spring onion
    """
  expect page_of(file, 5) == """
    Omelettes
    Serves 5. Takes about 15 minutes.

    Ingredients
    - 1 1/4 spring onions
    - 1 egg, rounded down
    - 3 egg yolks, rounded up
    - 9 egg whites

    Equipment
    - small bowl (1 l)
    - frying pan (1.5 l)
    - knife and board
    - whisk
    - serving dishes

    Method
    1. Chop 1 1/4 spring onions.
    2. In the small bowl, whisk 1 egg, 3 egg yolks, 9 egg whites and the chopped spring onions.
    3. In the frying pan, fry a third of the egg mixture for 3 minutes, to make the omelettes (batch 1 of 3).
    4. Move the omelettes from the frying pan to a serving dish. In the frying pan, fry another third of the whisked egg mixture for 3 minutes, to make the omelettes (batch 2 of 3).
    5. Move the omelettes from the frying pan to a serving dish. In the frying pan, fry the rest of the whisked egg mixture for 3 minutes, to make the omelettes (batch 3 of 3).
    6. Serve all the omelettes.

    """
}

// The ingredient list of a recipe in which eggs are whole.
fn list_of(serves: Int, body: Str, servings: Servings, kitchen: Str = "bowl, 9 l") -> List<Text> {
  printed = page_of("title: Test\nserves: {serves}\nwhole: eggs\n{body}", servings, kitchen)
  printed.cut_text("Equipment").0.lines().filter_map(line => line.strip_prefix("- ")?.text())
}

test "a line is marked only if it's out by more than an eighth of the exact total" {
  expect list_of(9, "mix: 1 egg", 8) == ["1 egg"]
  expect list_of(900, "mix: 1 egg", 799) == ["1 egg, rounded up"]
  expect list_of(7, "mix: 1 egg", 8) == ["1 egg"]
  expect list_of(700, "mix: 1 egg", 801) == ["1 egg, rounded down"]
}

test "each amount is rounded on its own, and each size's total is judged on its own" {
  body = "mix\n  1 egg\n  1 egg\n  4 eggs (70 g each)\n  1 onion\n  1 pinch of salt"
  expect list_of(4, body, 6)
    == ["4 eggs, divided, rounded up", "6 eggs (70 g each)", "1 1/2 onions", "2 pinches of salt"]
  expect list_of(4, "mix\n  1 egg\n  3 eggs", 5) == ["5 eggs, divided"]
}

test "each round is rounded on its own, and their sum is judged" {
  omelette = "fry for 3 min\n  whisk\n    1 egg\n    400 ml milk"
  expect list_of(4, omelette, 4, "bowl, 300 ml\nfrying pan, 200 ml")
    == ["2 eggs, divided, rounded up", "400 ml milk, divided"]
}

test "six quails with nine figs make three portions" {
  file = """
    title: Quails with figs
    serves: 3
    whole: quails, figs
    fry for 12 min
      6 quails (250 g each)
      9 figs (50 g each)
      in 30 g butter
    """
  expect page_of(file, 3) == """
    Quails with figs
    Serves 3. Takes about 30 minutes.

    Ingredients
    - 6 quails (250 g each), divided
    - 9 figs (50 g each), divided
    - 30 g butter, divided

    Equipment
    - frying pan (1.5 l)
    - serving dishes

    Method
    1. In the frying pan, fry 4 quails and 6 figs in 20 g butter for 12 minutes (batch 1 of 2).
    2. Move the quail mixture from the frying pan to a serving dish. In the frying pan, fry 2 quails and 3 figs in 10 g butter for 12 minutes (batch 2 of 2).
    3. Serve all the quail mixture.

    """
}

test "what's too small to split by portions is measured once and shared by fractions" {
  body = "fry for 6 min\n  7 steaks (400 g each)\n  with 1 pinch of salt"
  printed = page_of("title: Test\nserves: 1\nwhole: steak\n{body}", 1)
  expect printed.contains("1. Measure out 1 pinch of salt.")
  expect printed.contains("fry 3 steaks with three sevenths of the measured salt for")
  expect printed.contains("fry 2 steaks with another two sevenths of the measured salt for")
  expect printed.contains("fry 2 steaks with the rest of the measured salt for")
}

test "a mixture's name goes by what's in all of its batches, however uneven they are" {
  (onions, noun) = each(("3/4 onion", "onion"), ("1 1/2 onions", "onions"))
  body = "top\n  fry for 6 min: {onions}\n  with 3 steaks (400 g each)"
  file = "title: Test\nserves: 1\nwhole: steak\n{body}"
  printed = page_of(file, 1, "frying pan, 1 l")
  expect printed.contains("Top the fried {noun} with 2 steaks (batch 1 of 2).")
  expect printed.contains("Top the fried {noun} (from step 3) with 1 steak (batch 2 of 2).")
}

test "a portion that fits nowhere is tried in rounds, though they take more whole items" {
  body = "fry for 6 min\n  4 steaks (400 g each)\n  1 onion"
  printed = page_of("title: Test\nserves: 4\nwhole: steak, onion\n{body}", 4, "frying pan, 1 l")
  expect printed.contains("- 4 steaks (400 g each), divided\n- 2 onions, divided, rounded up\n")
  expect printed.count("fry 2 steaks and 1 onion for") == 2
}
