import ./samples { for_two, home }
import ./shelf { Placement }

const eggs_on_onion = "pour\n  whisk: 2 eggs\n  over simmer for 5 min: 1 onion"

test "a plan with two steps swapped, or one left out, is caught" {
  plan = make(for_two(eggs_on_onion), home(), 2)
  expect plan.steps.size == 5  // Simmer, whisk, end the simmering, pour and serve.

  var swapped = copy plan.steps
  swapped.swap(2, 3)
  expect not is_sound(plan.work, swapped, home())

  var shorter = copy plan.steps
  _ = shorter.remove(each(0..5))
  expect not is_sound(plan.work, shorter, home())
}

test "a plan that cuts a wait short is caught" {
  plan = make(for_two(eggs_on_onion), home(), 2)
  var steps = copy plan.steps
  steps[2].start -= 1
  expect not is_sound(plan.work, steps, home())
}

test "a plan that whisks eggs in the onion's pan is caught" {
  plan = make(for_two(eggs_on_onion), home(), 2)
  :cook(_, some(pan)) = plan.steps[0].action else panic("it starts by simmering")
  var steps = copy plan.steps
  steps[1].action = :cook(0, Placement { vessel: pan.vessel })
  expect not is_sound(plan.work, steps, home())
}

fn round_sizes(body: Str, kitchen: Str, servings: Servings) -> List<Int> {
  in_rounds(for_two(body), cookware.parse(kitchen), servings).map(round => Int(round.servings))
}

test "a dish is made in rounds only if its batches have nowhere to go" {
  omelette = "fry for 3 min: whisk: 400 ml egg"
  kitchen = "bowl, 1 l\nfrying pan, 500 ml"
  expect round_sizes(omelette, kitchen, 5) == [5]
  expect round_sizes(omelette, kitchen, 6) == [3, 3]
  expect round_sizes(omelette, kitchen, 13) == [5, 4, 4]
  expect round_sizes(omelette, "bowl, 100 ml\nfrying pan, 1 l", 6) fails Shortage { line: 3, .. }
}

test "a dish is still made if larger ovenware would make its method too long" {
  // The tin allows rounds of four servings, but those take two batches of all the stirring.
  body = """
    serve
      chop: bake at 180 C for 9 min: 1 kg batter
      {"stir: ".repeat(110)}fry for 1 min: 600 g rice
    """
  kitchen = "baking dish, 1.5 l\ncake tin, 2 l\nfrying pan, 1 l"
  expect round_sizes(body, kitchen, 8) == [4, 4]
  expect round_sizes(body, kitchen, 400).max() == 3
}
