import ./samples { for_two, home }

// Writes each job but the serving on one line, with mixtures as their ids.
fn jobs_of(body: Str, kitchen: Str, servings: Servings) -> List<Text> {
  jobs = expand(for_two(body), cookware.parse(kitchen), servings).jobs
  jobs[..jobs.size - 1].map(job => {
    inputs = job.inputs.map(input => match input.part {
      :ingredient(ingredient) => ingredient.text()
      :mixture(id, share) => "#{id}/{share.denominator / share.numerator}"
    })

    "#{job.makes} = {job.instruction.verb.name} {inputs.join(", ")}"
  })
}

test "a pan that's exactly full isn't split, and one that's fuller is" {
  expect jobs_of("heat: 500 ml milk", "saucepan, 1 l", 4) == ["#0 = heat 1 l milk"]
  expect jobs_of("heat: 1001 ml milk", "saucepan, 1 l", 2)
    == ["#0 = heat 501 ml milk", "#0 = heat 500 ml milk"]
  expect jobs_of("heat: 2 l milk", "small saucepan, 1 l\nbig saucepan, 2 l", 2).size == 1
}

test "a whole run is split, and so is what goes into it" {
  soup = "simmer for 9 min\n  fry for 5 min: chop: 1 onion\n  in 500 ml stock"
  expect jobs_of(soup, "saucepan, 1 l", 4) == [
    "#0 = chop 2 onions",
    "#2 = fry #0/2",
    "#1 = simmer #2/1, 500 ml stock",
    "#3 = fry #0/2",
    "#1 = simmer #3/1, 500 ml stock",
  ]
}

test "an uneven split that would overfill takes another batch" {
  // 715 ml would fit in two pans, but the first would get seven eggs, which is 385 ml.
  expect jobs_of("heat: 13 eggs", "saucepan, 360 ml", 2).size == 3
}

test "what's too small to split is measured once and shared" {
  expect jobs_of("heat\n  2 l milk\n  1 pinch of salt", "saucepan, 1.5 l", 2)
    == ["#0 = measure 1 pinch of salt", "#1 = heat 1 l milk, #0/2", "#1 = heat 1 l milk, #0/2"]
}

test "whipping takes room, and draining frees it" {
  expect jobs_of("whip: 600 ml cream", "bowl, 1 l", 2).size == 2
  pasta =
    "toss\n  drain\n    boil for 9 min\n      200 g pasta\n      in 800 ml water\n  500 g sauce"
  expect jobs_of(pasta, "saucepan, 1 l", 2).size == 3
}

test "a broth that pasta is drained into still takes its room" {
  body = """
    stir
      2 l milk
      into chill for 5 min
        drain
          boil for 9 min
            200 g pasta
            in 500 ml water
          into simmer for 20 min
            200 g beef
            in 2 l stock
    """

  // The milk, pasta, beef and stock come to 4.4 l.
  jobs = jobs_of(body, "2 saucepans, 3 l\nbowl, 3 l", 2)
  expect jobs.count(job => job.contains("stir")) == 2
}

test "an editor can limit a batch" {
  expect jobs_of("fry for 2 min in batches of 100 ml: 300 ml batter", "frying pan, 1 l", 2).size
    == 3
}

test "an absurd amount of work is refused" {
  expect jobs_of("heat: 100 l milk", "saucepan, 0.01 ml", 1000) fails TooLarge {}
  expect expand(for_two("chop: 100000 melons (100 kg each)"), home(), 1000) fails TooLarge {}
}
