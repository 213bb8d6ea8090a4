import ./expansion
import ./samples { for_two, home }

// What the dish could be called just before it's served.
fn wordings_of(body: Str) -> List<Text> {
  work = expansion.expand(for_two(body), home(), 2)
  var described = Map<Int, Description>()
  for job in work.jobs { described[job.makes] = describe(job, described) }
  var wordings = described[work.jobs[work.jobs.size - 2].makes].wordings()
  wordings.dedup()
  wordings
}

test "one ingredient is known by what was last done to it" {
  expect wordings_of("chop: peel: 2 onions") == ["chopped onions"]
  expect wordings_of("chop: 1 onions") == ["chopped onion"]
  expect wordings_of("chop: 400 g chopped tomatoes") == ["chopped tomatoes"]
  expect wordings_of("stir: 100 ml milk") == ["milk"]
}

test "oil and seasoning don't change what something is called" {
  body = "stir\n  1 pinch of salt\n  into fry for 5 min\n    2 onions\n    in 50 g butter"
  expect wordings_of(body)[0] == "fried onions"
  expect wordings_of("mix\n  1 tsp salt\n  500 g flour") == ["flour mixture"]
  expect wordings_of("mix\n  1 tsp cumin\n  1 tsp paprika")[0] == "cumin mixture"
}

test "a blend is named after its target, or else its first ingredient" {
  expect wordings_of("whisk\n  2 eggs\n  100 ml milk")
    == ["egg mixture", "whisked egg mixture", "milk mixture", "egg and milk mixture"]
  expect wordings_of("fold\n  whip: 100 ml cream\n  into melt: 100 g chocolate")[0]
    == "chocolate mixture"
}

test "an editor's name lasts until it's mixed with an equal" {
  expect wordings_of("whisk as batter: 2 eggs")[0] == "batter"
  expect wordings_of("rest for 1 h: whisk as batter: 2 eggs")[0] == "rested batter"
  expect wordings_of("stir\n  50 g peas\n  into whisk as batter: 2 eggs")[0] == "batter"
  expect wordings_of("stir\n  50 g peas\n  whisk as batter: 2 eggs")[0] == "pea mixture"
}
