import ./cookware
import ./plan
import ./samples { for_two }

// The batches that each "Repeat" step stands for, counted from 1 as they are on the page.
fn replaced_in(body: Str, kitchen: Str = cookware.home_kitchen) -> List<(Int, Int)> {
  made = plan.make(for_two(body), cookware.parse(kitchen), 2)
  var found = find(made.work, made.steps, step_facts.by_job(made.work, made.steps)).values()
  found.dedup()
  found.map(repeat => (repeat.first_batch + 1, repeat.last_batch + 1))
}

test "a streak has at least four steps" {
  work = each("fry for 1 min", "boil for 1 min", "cool for 1 min", "bake at 180 C for 1 min")
  kitchen = if work.starts_with("cool") { "bowl, 1 l" } else { "saucepan, 1 l\ncake tin, 1 l" }
  expect replaced_in("{work}: 3 kg dough", kitchen) == []
  expect replaced_in("{work}: 4 kg dough", kitchen) == [(3, 4)]
  expect replaced_in("{work}: 9 kg dough", kitchen) == [(3, 9)]
}

test "batches in different pans, or with other work between them, aren't a streak" {
  expect replaced_in("fry for 1 min: 4 kg beef", "4 frying pans, 1 l") == []
  expect replaced_in("fry for 1 min: 6 kg beef", "2 frying pans, 1 l") == [(5, 6)]
  expect replaced_in("season: fry for 1 min: 9 kg beef", "frying pan, 1 l") == []
}

test "a step that says to reserve something is no part of a streak" {
  batter = "whisk as batter: 1 l milk\n"
  fried = "fry in batches of 100 ml for 3 min"
  expect replaced_in("{batter}top\n  {fried}: half of the batter\n  with the rest of the batter")
    == [(3, 4)]

  // The last batch says "(reserve the rest)" of its first share.
  expect replaced_in("{batter}{fried}\n  half of the batter\n  with the rest of the batter")
    == [(3, 9)]
}

test "a step whose time is mentioned later is no part of a streak" {
  body = "serve\n  boil for 5 min: 6 l water\n  slice: 200 g cucumber"
  expect replaced_in(body, "saucepan, 1 l") == [(4, 6)]
}

test "a batch with other amounts isn't replaced" {
  expect replaced_in("whole: steak\nfry for 6 min: 17 steaks (400 g each)") == [(3, 5)]
  expect replaced_in("whole: steak\nfry for 6 min: peel: 17 steaks (400 g each)") == [(3, 5)]
  expect replaced_in("whole: steak\nfry for 6 min: 11 steaks (400 g each)") == []

  // The first step is printed anyway, so it may differ.
  expect replaced_in("fry for 6 min: 3601 g beef", "frying pan, 1 l") == [(3, 4)]

  // Four batches have 901 g, and four have 900 g.
  expect replaced_in("fry for 6 min: 7204 g beef", "frying pan, 1 l") == [(3, 4), (7, 8)]
}

test "a batch that's moved to another bowl isn't replaced" {
  body = "slice: brown in batches of 500 ml for 5 min: 6 kg beef"
  expect replaced_in(body) == [(3, 7), (10, 12)]
}

test "washing a bowl isn't repeated once there's food in it" {
  body = "slice: brown in batches of 200 ml for 5 min: shape: mix: 1200 g beef"
  expect replaced_in(body) == [(4, 6)]
}
