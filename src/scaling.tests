import ./cookware
import ./expansion
import ./samples { for_two }

// Whether a plan for four, in batches, is what another recipe for two comes to.
fn is_plan_for(inputs: Str, servings: Servings = 4) -> Bool {
  kitchen = cookware.parse("saucepan, 700 ml")
  work = expansion.expand(for_two("heat\n  1 l milk\n  50 g sugar\n  1 pinch of salt"), kitchen, 4)
  check(
    work.jobs,
    schedule.plan(work, kitchen),
    for_two("heat\n  {inputs.replace(", ", "\n  ")}"),
    servings,
  )
}

test "batches and what's measured out for them add up to the recipe" {
  expect is_plan_for("1 l milk, 50 g sugar, 1 pinch of salt")
  expect is_plan_for("1 pinch of salt, 400 ml milk, 50 g sugar, 600 ml Milk")
}

test "a plan for other amounts, ingredients or servings is caught" {
  expect not is_plan_for("1 l milk, 50 g sugar, 1 pinch of salt", each(3, 5))
  expect not is_plan_for(
    each(
      "1 l milk, 50.01 g sugar, 1 pinch of salt",
      "1 l milk, 50 ml sugar, 1 pinch of salt",
      "1 l milk, 50 g honey, 1 pinch of salt",
      "1 l milk, 50 g sugar",
      "1 l milk, 50 g sugar, 1 pinch of salt, 1 egg",
    )
  )
}

test "a plan for items of another size is caught" {
  kitchen = cookware.parse("saucepan, 1 l")
  work = expansion.expand(for_two("heat: 1 onion (150 g each)"), kitchen, 2)
  other = for_two("heat: 1 onion{each("", " (150 ml each)", " (151 g each)")}")
  expect not check(work.jobs, schedule.plan(work, kitchen), other, 2)
}
