import ./amounts { one }
import ./expansion
import ./samples { for_two }
import ./shelf { Placement }

// Whether a plan that's made for one kitchen passes in another, which has the same number of
// pieces.
fn passes_in(body: Str, planned_for: Str, used: Str) -> Bool {
  kitchen = cookware.parse(planned_for)
  work = expansion.expand(for_two(body), kitchen, 2)
  check(work.jobs, cookware.parse(used), schedule.plan(work, kitchen))
}

test "a pan may be full, and no more" {
  expect passes_in("heat: 1 l milk", "saucepan, 2 l", "saucepan, 1 l")
  expect not passes_in("heat: 1 l milk", "saucepan, 2 l", "saucepan, 999.99 ml")
}

test "there has to be room for what's whipped, and for water that's about to be drained" {
  body = each("whip: 500 ml cream", "drain\n  100 g peas\n  in 900 ml water")
  expect passes_in(body, "bowl, 2 l", "bowl, 1 l")
  expect not passes_in(body, "bowl, 2 l", "bowl, 999 ml")
}

test "batches that are stored together have to fit together" {
  // The last of the three batches stays in the pan.
  body = "slice: fry for 1 min: 3 kg dough"
  expect passes_in(body, "frying pan, 1 l\nbowl, 3 l", "frying pan, 1 l\nbowl, 2 l")
  expect not passes_in(body, "frying pan, 1 l\nbowl, 3 l", "frying pan, 1 l\nbowl, 1999 ml")
}

test "a pan has to suit the heat, and be what the recipe names" {
  expect not passes_in("heat: 1 l milk", "saucepan, 2 l", "baking dish, 2 l")
  expect not passes_in("bake at 180 C for 9 min: 1 apple", "baking dish, 2 l", "bowl, 2 l")
  expect not passes_in("heat in saucepan: 1 l milk", "saucepan, 2 l", "frying pan, 2 l")
}

test "whisking is done in ovenware only if the recipe names it" {
  (verb, ovenware) = (each("blend", "whisk", "beat", "whip"), each("baking tray", "cake tin"))
  expect not passes_in("{verb}: 2 eggs", "bowl, 2 l", "{ovenware}, 2 l")
  expect passes_in("{verb} in {ovenware}: 2 eggs", "{ovenware}, 2 l", "{ovenware}, 2 l")
}

// Boils two batches in one pan, with a bowl for the first. The steps are to boil, end, boil and so
// on.
fn two_batches() -> (List<Job>, List<Vessel>, List<Step>) {
  kitchen = cookware.parse("saucepan, 2 l\nbowl, 2 l")
  work =
    expansion.expand(for_two("slice: boil for 9 min in batches of 1 l: 2 kg beets"), kitchen, 2)
  steps = schedule.plan(work, kitchen)
  expect check(work.jobs, kitchen, steps)
  (work.jobs, kitchen, steps)
}

test "a batch can't be larger than the recipe allows" {
  (all, kitchen, steps) = two_batches()
  var larger = copy all
  larger[0].load += one
  expect not check(larger, kitchen, steps)
}

test "what's still cooking can't be moved" {
  (all, kitchen, steps) = two_batches()
  var changed = copy steps
  changed.swap(1, 2)
  expect not check(all, kitchen, changed)
}

test "a move has to name what's there and go somewhere else, and boiling needs a pan" {
  (all, kitchen, steps) = two_batches()
  var changed = copy steps
  changed[2].action = :cook(
    1,
    each(
      none,
      some(Placement { vessel: 0, clearing: Clearing { mixture: 1, to: :vessel(1, false) } }),
      some(Placement { vessel: 0, clearing: Clearing { mixture: 0, to: :vessel(0, false) } }),
    ),
  )
  expect not check(all, kitchen, changed)
}
