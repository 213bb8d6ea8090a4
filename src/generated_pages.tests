// Judges the pages of random dishes.
import ./cook
import ./cookware
import ./page
import ./page_helpers { numbered_steps }
import ./plan { Plan }
import ./random_dishes { Dish, Vocabulary }
import ./recipe { Role }
import ./repeat_model
import ./runs { Shortage }
import ./verbs { Verb }

// One cook does one thing at a time, takes each pan off the heat on the second, and bakes only in
// an oven that has been at the right temperature for ten minutes.
fn expect_good_timing(round: Plan) {
  var now = 0, oven: Int? = none, hot_at = 0, due = Map<Int, Int>()
  for step in round.steps {
    expect now <= step.start <= step.end
    now = step.end
    match step.action {
      :heat_oven(celsius) => {
        expect due.all((job, _) => round.work.jobs[job].instruction.celsius is none)
        oven = celsius
        hot_at = now + 600
      }
      :turn_oven_off => {
        expect due.all((job, _) => round.work.jobs[job].instruction.celsius is none)
        oven = none
      }
      :cook(index, _) => {
        told = round.work.jobs[index].instruction
        if told.celsius is not none { expect told.celsius == oven and step.start >= hot_at }
        if told.verb is :simmer | :poach | :boil | :bake | :roast {
          due[index] = now + (told.seconds else 0)
        }
      }
      :end_wait(index, _) => if due.swap_remove(index) is some(time) { expect step.start == time }
    }
  }

  expect due.is_empty()
}

// For each wait in the fridge, in the order that they end, whether some step takes the food more
// than an hour after its time was up.
fn long_stands(round: Plan) -> List<Bool> {
  jobs = round.work.jobs
  round.steps.filter_map(ending => {
    :end_wait(index, _) = ending.action else return none
    job = jobs[index]
    if job.instruction.verb is not :chill | :marinate { return none }
    begun = round.steps.first_where(step => step.action is :cook(other, _) and other == index)
      else panic("a wait is begun")
    round.steps.any(step => {
      step.action is :cook(user, _)
        and jobs[user].mixtures().has(job.makes)
        and step.start - begun.end - (job.instruction.seconds else 0) > 3600
    })
  })
}

// How far README.md lets a scaled amount of an item be from the exact one, in 1200ths of its unit.
fn leeway(item: Str, exact: F64) -> F64 {
  (share, finest) = match item.cut_last(' ').1 else "" {
    "metric" => (0.05, 12.0)
    "spoons" => (0.125, 150.0)
    "items" => (0.125, 300.0)
    else => (0.0, 1200.0)
  }

  if exact < finest { finest - exact } else { max(exact * share, finest / 2.0) }
}

// The list has just what the recipe does, scaled for each round. It's exact unless some round isn't
// a multiple of the recipe.
fn expect_scaled(reading: cook.Reading, dish: Dish, rounds: [Plan]) {
  listed = reading.listed
  var exact = Map<Text, F64>(), allowed = Map<Text, F64>(), rounded = Map<Text, F64>()
  for ingredient in dish.ingredients {
    var alone = cook.Totals()
    _ = cook.weigh(ingredient, edit alone)
    for item, amount in alone {
      for round in rounds {
        scaled = F64(amount * round.servings) / F64(dish.serves)
        exact.get_or_insert(item, 0.0) += scaled
        if dish.whole.has(item.cut(' ').0) {
          rounded.get_or_insert(item, 0.0) += max((scaled / 1200.0).round(), 1.0) * 1200.0
        }

        allowed.get_or_insert(item, 0.0) += if round.servings % dish.serves == 0 {
          0.0
        } else {
          leeway(item, scaled)
        }
      }
    }
  }

  expect listed.size == exact.size
  for item, amount in exact {
    excess = F64(listed[item]) - amount
    is_far_out = rounded.has(item) and excess.abs() > amount / 8.0 + 0.001
    expect (reading.roundings.get(item) else "")
      == if not is_far_out { "" } else if excess > 0.0 { "up" } else { "down" }
    if rounded.get(item) is some(total) {
      expect F64(listed[item]) == total
    } else {
      expect excess.abs() <= allowed[item] + 0.001
    }
  }
}

// Returns the page, or none if the kitchen can't make the dish.
fn try_dish(seed: Int, vocabulary: Vocabulary, keeps_whole: Bool = false) -> Text? {
  dish = random_dishes.draw(seed, vocabulary, keeps_whole)
  parsed = recipe.parse(dish.recipe_file)
  kitchen = cookware.parse(dish.kitchen_file)
  rounds = plan.in_rounds(parsed, kitchen, dish.servings) catch Shortage(_) { return none }
  for round in rounds { expect_good_timing(round) }

  printed = page.compile(parsed, kitchen, dish.servings)
  expect rounds.sum(round => round.servings) == dish.servings
  expect numbered_steps(printed) == repeat_model.cut_down(rounds, kitchen)

  var settings = Set<cook.Setting>()
  for instruction in dish.instructions { cook.note_setting(instruction, edit settings) }
  reading = cook.follow_page(printed, dish.whole)
  expect reading.settings == settings
  expect reading.stays_cold == rounds.flat_map(round => long_stands(round))
  expect_scaled(reading, dish, rounds)
  printed
}

test "a cook can follow any page to the letter" (seed: u32) {
  _ = try_dish(seed, each(Vocabulary.all))
}

test "most dishes can be made, and between them they use every kind of sentence" {
  set_time_limit(120s)
  pages = List.filled_by(400, seed => seed).filter_map(seed => try_dish(seed, :few))
  expect pages.size >= 300
  for sign in [
    "(batch", "round 2", "reserve", "from step ", "from steps", "easure out", "ash the",
    "wire rack", "serving dish", "Meanwhile", "About", "second", "oven off", "each) and",
  ] {
    expect pages.count(printed => printed.contains(sign)) >= 5
  }
}

test "between them, the dishes use every verb and every role" {
  set_time_limit(120s)
  pages = List
    .filled_by(400, seed => seed)
    .filter_map(seed => try_dish(seed, :full))
    .map(printed => printed.lower_ascii())
  expect pages.size >= 250
  for word in Verb.all.map(verb => "{verb.name}") + Role.all[1..].map(role => "{role.word} the") {
    expect pages.count(printed => printed.contains(" {word} ")) >= 5
  }
}

test "a cook who follows a page never has to cut a whole item" (seed: u32) {
  _ = try_dish(seed, each(Vocabulary.all), keeps_whole: true)
}

test "dishes with whole items are often rounded, counted out and batched unevenly" {
  set_time_limit(120s)
  pages =
    List.filled_by(400, seed => seed).filter_map(seed => try_dish(seed, :full, keeps_whole: true))
  expect pages.size >= 200
  for sign in ["rounded up", "rounded down", " 1 of the ", " 2 of the ", "sevenths", "round 2"] {
    expect pages.count(printed => printed.contains(sign)) >= 5
  }
}

test "dishes with small batches often say \"Repeat\", in every setting" {
  set_time_limit(120s)
  pages = List.filled_by(200, seed => seed).filter_map(seed => try_dish(seed, :batched))
  shortened = pages.filter(printed => printed.contains("Repeat"))
  expect shortened.size >= 50
  for sign in [
    "3 and 4.", "round 2", "reserve", "from steps", "time in step", "oven off", "batch before",
  ] {
    expect shortened.count(printed => printed.contains(sign)) >= 3
  }
}

test "chilled food is often kept cold, wherever it's moved to" {
  set_time_limit(120s)
  pages = List.filled_by(300, seed => seed).filter_map(seed => try_dish(seed, :chilled))
  cold = pages.filter(printed => printed.contains("until it's needed"))
  for sign in [
    "Then keep",
    "is up, keep",
    "out of the fridge",
    "Keep the serving dish",
    "Keep the large bowl",
    "Repeat",
    "round 2",
  ] {
    expect cold.count(printed => printed.contains(sign)) >= 3
  }
}
