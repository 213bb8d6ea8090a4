import ./recipe { Role }
import ./runs { Shortage }
import ./samples { for_two, home }
import ./verbs

// Writes each job but the serving on one line, with mixtures as their ids.
fn jobs_of(body: Str, kitchen: Str, servings: Servings) -> List<Text> {
  jobs = expand(for_two(body), cookware.parse(kitchen), servings).jobs
  jobs[..jobs.size - 1].map(job => {
    inputs = job.inputs.map(input => match input.part {
      :ingredient(ingredient) => ingredient.text()
      :mixture(id, share) => "#{id}/{share.denominator / share.numerator}"
    })

    "#{job.makes} = {job.instruction.verb.name} {inputs.join(", ")}"
  })
}

test "a pan that's exactly full isn't split, and one that's fuller is" {
  expect jobs_of("heat: 500 ml milk", "saucepan, 1 l", 4) == ["#0 = heat 1 l milk"]
  expect jobs_of("heat: 1001 ml milk", "saucepan, 1 l", 2)
    == ["#0 = heat 501 ml milk", "#0 = heat 500 ml milk"]
  expect jobs_of("heat: 2 l milk", "small saucepan, 1 l\nbig saucepan, 2 l", 2).size == 1
}

test "a whole run is split, and so is what goes into it" {
  soup = "simmer for 9 min\n  fry for 5 min: chop: 1 onion\n  in 500 ml stock"
  expect jobs_of(soup, "saucepan, 1 l", 4) == [
    "#0 = chop 2 onions",
    "#2 = fry #0/2",
    "#1 = simmer #2/1, 500 ml stock",
    "#3 = fry #0/2",
    "#1 = simmer #3/1, 500 ml stock",
  ]
}

test "a batch needs room for its fullest job" {
  soup = "drain\n  simmer for 9 min\n    fry for 5 min: chop: 1 onion\n    in 500 ml stock"
  expect expand(for_two(soup), home(), 2).rooms().map(room => room / one)
    == [150, 650, 650, 650, 150]
}

test "an uneven split that would overfill takes another batch" {
  // 715 ml would fit in two pans, but the first would get seven eggs, which is 385 ml.
  expect jobs_of("heat: 13 eggs", "saucepan, 360 ml", 2).size == 3
}

test "what's too small to split is measured once and shared" {
  expect jobs_of("heat\n  2 l milk\n  1 pinch of salt", "saucepan, 1.5 l", 2)
    == ["#0 = measure 1 pinch of salt", "#1 = heat 1 l milk, #0/2", "#1 = heat 1 l milk, #0/2"]
}

test "whipping takes room, and draining frees it" {
  expect jobs_of("whip: 600 ml cream", "bowl, 1 l", 2).size == 2
  pasta =
    "toss\n  drain\n    boil for 9 min\n      200 g pasta\n      in 800 ml water\n  500 g sauce"
  expect jobs_of(pasta, "saucepan, 1 l", 2).size == 3
}

test "a broth that pasta is drained into still takes its room" {
  body = """
    stir
      2 l milk
      into chill for 5 min
        drain
          boil for 9 min
            200 g pasta
            in 500 ml water
          into simmer for 20 min
            200 g beef
            in 2 l stock
    """

  // The milk, pasta, beef and stock come to 4.4 l.
  jobs = jobs_of(body, "2 saucepans, 3 l\nbowl, 3 l", 2)
  expect jobs.count(job => job.contains("stir")) == 2
}

test "an editor can limit a batch" {
  expect jobs_of("fry for 2 min in batches of 100 ml: 300 ml batter", "frying pan, 1 l", 2).size
    == 3
}

test "an absurd amount of work is refused" {
  expect jobs_of("heat: 100 l milk", "saucepan, 0.01 ml", 1000) fails TooLarge {}
  expect expand(for_two("chop: 100000 melons (100 kg each)"), home(), 1000) fails TooLarge {}
}

// How many of the first whole item go into each batch that's fried.
fn fried_counts(
  body: Str,
  kitchen: Str = "frying pan, 1 l\n9 bowls, 9 l\nsaucepan, 9 l",
) -> List<Int> {
  work = expand(for_two(body), cookware.parse(kitchen), 2)
  work.jobs.filter(job => job.instruction.verb == :fry).map(job => {
    job.inputs.flat_map(input => whole_counts.in_part(input.part, work.mixtures)).first()?.1 else 0
  })
}

test "portions go into as few batches as fit, as evenly as possible, larger batches first" {
  for count in 1..=30 {
    for grams in [130, 250, 334, 501, 1000] {
      counts = fried_counts("whole: steak\nfry for 1 min: {count} steaks ({grams} g each)")
      expect counts.size == count.ceil_div(1000 / grams) and counts.sum() == count
      expect counts.reversed().is_sorted() and counts[0] - counts[counts.size - 1] <= 1
    }
  }
}

test "a portion has a whole number from each input, and not just in all" {
  head = "whole: eggs\nfry in batches of 300 ml for 1 min"
  expect fried_counts("{head}: 12 eggs") == [4, 4, 4]
  expect fried_counts("{head}\n  9 eggs\n  3 eggs") == [3, 3, 3]
  expect fried_counts("{head}\n  11 eggs\n  1 egg") fails Shortage { .. }
  expect fried_counts("{head}\n  toss\n    11 eggs\n    1 egg") == [4, 4, 4]
}

test "only some verbs break things up, and cutting spares a target" {
  verb = each(verbs.Verb.all.filter(verb => verb != :serve))
  cuts = "chop slice dice crush grate melt".words().has(verb.name)
  mixes = "mix stir fold whisk beat whip mash blend knead roll shape".words().has(verb.name)
  role = each(Role.all)
  heat = if verb.style.station == :oven { " at 180 C" } else { "" }
  body = "whole: eggs\n{verb.name} for 1 min{heat}\n  9 g ham\n  {role.word} 2 eggs"
  work = expand(for_two(body.replace("   2", "  2")), home(), 2)
  is_broken = mixes or (cuts and role.word is not "into" | "onto" | "over" | "to")
  expect work.mixtures[0].whole_items.values() == if is_broken { [] } else { [2] }
}

test "items go in whole even if the same pan breaks them up" {
  expect jobs_of("whole: eggs\nwhisk\n  5 eggs\n  50 ml milk", "bowl, 200 ml", 2)
    == ["#0 = whisk 3 eggs, 30 ml milk", "#0 = whisk 2 eggs, 20 ml milk"]
}

test "items that are added later in the same pan decide its portions too" {
  body = "whole: eggs\nadd\n  3 eggs\n  to heat: 900 ml sauce"
  expect jobs_of(body, "saucepan, 1 l", 2) == [
    "#1 = heat 600 ml sauce",
    "#0 = add 2 eggs, #1/1",
    "#2 = heat 300 ml sauce",
    "#0 = add 1 egg, #2/1",
  ]
}

fn fried_from_share(share: Str, foods: Str) -> List<Int> {
  made = "toss as food\n  {foods.replace(", ", "\n  ")}"
  fried = "fry for 1 min: {share} of the food"
  fried_counts("whole: steak, egg\n{made}\nserve\n  {fried}\n  the rest of the food")
}

test "a share is broken up unless it comes to a whole number of each item" {
  expect fried_from_share("half", "10 steaks (300 g each), 10 eggs") == [2, 2, 1]
  expect fried_from_share("half", "10 steaks (300 g each), 9 eggs") == [0, 0]
  expect fried_from_share("half", "9 steaks (300 g each), 1 steak (301 g each), 2 eggs") == [0, 0]
  expect fried_from_share("half", "9 steaks (300 g each), 1 steak (300 g each), 10 eggs")
    == [2, 2, 1]
}

test "rounding that would overfill a batch takes a portion out of it" {
  // Three steaks' share of the butter is 15.4 g, but they're given 16 g.
  body = "whole: steak\nfry for 1 min\n  7 steaks (300 g each)\n  in 36 g butter"
  expect fried_counts(body, "frying pan, 916 ml") == [3, 2, 2]
  expect fried_counts(body, "frying pan, 915.9 ml") == [2, 2, 2, 1]
}

test "a portion that's too large is reported, however many there are" {
  body = "whole: quail, figs\nfry for 1 min\n  60000 quails (450 g each)\n  90000 Figs (50 g each)"
  expect fried_counts(body, "frying pan, 1 l") fails Shortage {
    line: 4,
    message: "no frying pan holds a portion that keeps 2 quails (450 g each) and 3 Figs (50 g each) whole",
  }

  expect fried_counts("whole: egg\nfry for 1 min in batches of 50 ml: 2 eggs") fails Shortage {
    line: 4,
    message: "no batch of this size holds a portion that keeps 1 egg whole",
  }
}
