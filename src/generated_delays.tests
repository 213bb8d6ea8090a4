// Random dinners with long waits and side dishes. The right time for a side dish is found by moving
// the waits from the oven to the hob, where nothing has to heat up first.
import random { Rng }
import ./cookware
import ./plan { Plan }
import ./samples { for_two }

const roomy_kitchen = "20 saucepans, 3 l\n9 frying pans, 3 l\n9 bowls, 3 l"

// A second temperature makes the oven heat again partway through.
const preparations: List<Text> = [
  "",
  "dice: ",
  "season: ",
  "brown for 3 min: ",
  "boil for 4 min: ",
  "slice: bake at 220 C in saucepan for 20 min: ",
]

const side_dishes: List<Text> = [
  "boil for 10 min: 300 g rice",
  "drain: boil for 13 min: 200 g pasta",
  "simmer for 25 min: chop: 2 onions",
  "fry for 3 min: peel: 200 g prawns",
  "heat for 5 min until smoking: 100 ml oil",
  "toast for 30 s: 20 g almonds",
  "whip: 200 ml cream",
  "chill for 15 min: whisk: 2 eggs",
  "chop: 20 g parsley",
]

// Only what's roasted is pork, and its wait is longer than any side dish's.
fn draw_dinner(edit rng: Rng) -> Text {
  minutes = if rng.chance(0.5) { rng.between(26, 45) } else { rng.between(45, 360) }
  batches = if rng.chance(0.3) { " in batches of 200 ml" } else { "" }
  preparation = preparations[rng.below(preparations.size)]
  roast = "roast at 150 C in saucepan{batches} for {minutes} min: {preparation}600 g pork"

  var dishes = List.filled(rng.between(1, 3), roast)
  for _ in 0..rng.between(1, 3) { dishes.push(side_dishes[rng.below(side_dishes.size)]) }
  rng.shuffle(edit dishes)
  "serve\n  {dishes.join("\n  ")}"
}

fn plan_of(body: Str) -> Plan { plan.make(for_two(body), cookware.parse(roomy_kitchen), 2) }

// The jobs that are started once the last of the pork is on. Each says whether the cook waits to
// start it, though no wait has just ended.
fn after_pork(made: Plan, lines: [Str]) -> Map<Int, Bool> {
  var found = Map<Int, Bool>()
  for at, step in made.steps {
    :cook(index, _) = step.action else continue
    if lines[made.work.jobs[index].line - 3].ends_with("pork") {
      found = Map()
    } else {
      found[index] = at > 0 and step.start > made.steps[at - 1].end
    }
  }

  found
}

// Returns how many jobs are put off.
fn try_dinner(seed: Int) -> Int {
  var rng = random.new(seed)
  body = draw_dinner(edit rng)
  on_hob = body.replace("roast at 150 C", "simmer").replace("bake at 220 C", "simmer")
  put_off = after_pork(plan_of(on_hob), body.lines()).filter((_, is_put_off) => is_put_off)
  late = after_pork(plan_of(body), body.lines())
  expect put_off.all((job, _) => late.has(job))
  put_off.size
}

test "work that's put off for a simmer isn't done before a roast goes in" (seed: u32) {
  _ = try_dinner(seed)
}

test "most of those dinners have work that's put off" {
  expect List.filled_by(400, seed => seed).count(seed => try_dinner(seed) > 0) >= 200
}
