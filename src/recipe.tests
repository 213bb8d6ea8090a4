// Writes each operation on one line, with results as their indexes.
fn outline(body: Str) -> List<Text> {
  parse("title: Test\nserves: 2\n{body}").operations.map(operation => {
    inputs = operation.inputs.map(input => {
      what = match input.source {
        :ingredient(ingredient) => ingredient.text()
        :result(index, share) => "{share * 100 / amounts.one}% of #{index}"
      }

      "{input.role.word} {what}".trim().text()
    })

    "{operation.instruction.verb.name} {inputs.join(", ")}"
  })
}

fn mistake_in(file: Str) -> Text {
  _ = parse(file) catch Mistake(e) { return "{e.line}: {e.message}" }
  "no mistake"
}

fn mistake_in_body(body: Str) -> Text { mistake_in("title: Test\nserves: 2\n{body}") }

test "operations come after their inputs, and the dish is served" {
  body = """
    fold
      whip: 300 ml cream  # A comment.
      into melt
          chop: 200 g chocolate
          with 1 pinch of salt
    """
  expect outline(body) == [
    "whip 300 ml cream",
    "chop 200 g chocolate",
    "melt 100% of #1, with 1 pinch of salt",
    "fold 100% of #0, into 100% of #2",
    "serve 100% of #3",
  ]
  expect outline("serve: slice: peel: 1 apple")
    == ["peel 1 apple", "slice 100% of #0", "serve 100% of #1"]
}

test "the title and the servings come first" {
  expect mistake_in("") == "1: expected a line such as \"title: Tomato soup\""
  expect mistake_in("title: Soup\nchop: 1 onion") == "2: expected a line such as \"serves: 4\""
  expect mistake_in("title: Soup\nserves: {each("0", "1001", "two")}")
    == "2: a recipe serves a whole number from 1 to 1000"
}

test "a bad outline is refused at its line" {
  expect mistake_in_body("") == "2: the recipe has no operations"
  expect mistake_in_body("chop") == "3: there's nothing to chop"
  expect mistake_in_body("chop:") == "3: expected an operation or an ingredient"
  expect mistake_in_body("mix\n  with 1 egg") == "3: there's nothing to mix"
  expect mistake_in_body("mix\n  1 egg\n    1 onion") == "5: only an operation has lines under it"
  expect mistake_in_body("mix\n   1 egg\n  1 onion")
    == "5: this line's indentation matches no line above it"
  expect mistake_in_body("mix: 1 egg\n  1 onion").starts_with("3: put the inputs after a colon or")
  expect mistake_in_body("mix\n  serve: 1 egg") == "4: only the finished dish can be served"
  expect mistake_in_body("{"mix: ".repeat(600)}1 egg") == "3: this is nested too deeply"
}

test "a named result can be divided, and the rest is what the other shares leave" {
  body = """
    whip as cream: 300 ml double cream
    mix
      the rest of the cream
      half of the cream
      with 1/5 of the cream
    """
  expect outline(body)[1] == "mix 30% of #0, 50% of #0, with 20% of #0"
  expect outline("whip as cream: 300 ml double cream\nserve: the cream")[1] == "serve 100% of #0"
}

fn mistake_in_shares(shares: [Str]) -> Text {
  mistake_in_body("whip as cream: 300 ml double cream\nmix\n  {shares.join("\n  ")}")
}

test "the shares of a result have to come to all of it" {
  too_much = "6: there isn't enough of the cream left for this"
  expect mistake_in_shares(["2/3 of the cream", "half of the cream"]) == too_much
  expect mistake_in_shares(["the cream", "the rest of the cream"]) == too_much
  expect mistake_in_shares(["the rest of the cream", "the cream"]) == too_much
  expect mistake_in_shares(["the rest of the cream", "the rest of the cream"]) == too_much
  expect mistake_in_shares(["3/2 of the cream"]) == "5: that number is too large"
  expect mistake_in_shares(["0 of the cream"]) == "5: a number has to be more than 0"
  expect mistake_in_shares([each("half of the cream", "1 egg")])
    .starts_with("3: not all of the cream is used")
}

test "a name is made once, before it's used" {
  expect mistake_in_body("mix as dough: the dough\nserve: the dough")
    == "3: nothing above is made at the top level \"as dough\""
  expect mistake_in_body("chop: 1 onion\nchop: 1 apple")
    .starts_with("3: only the last tree is the dish")
  expect mistake_in_body("chop as bits: 1 onion\nchop as bits: 1 apple\nserve: the bits")
    == "4: there's already something called the bits"
}

fn whole_among(names: Str, inputs: [Str]) -> List<Text> {
  dish = parse("title: Test\nserves: 2\nwhole: {names}\nmix\n  {inputs.join("\n  ")}")
  dish.operations[0].inputs.filter_map(input => {
    if input.source is :ingredient(found) and found.is_whole { found.text() } else { none }
  })
}

test "a whole name is compared as counted names are, and covers every size" {
  eggs = ["1 egg", "2 Eggs (70 g each)", "1/2 egg yolk", "30.5 g egg"]
  expect whole_among(each("egg", "EGGS", "eggs,egg", "e\u{ad}gg\u{a0}"), eggs)
    == ["1 egg", "2 Eggs"]
  expect whole_among("cloves garlic , egg  yolks", ["1 clove of garlic", "4/2 egg yolks", "1 egg"])
    == ["1 clove of garlic", "2 egg yolks"]
}

test "a whole name has to be counted, in whole numbers" {
  expect mistake_in_body("whole:{each("", " egg,", " , egg", " egg, \u{ad}")}\nmix: 1 egg")
    == "3: a name is missing"
  expect mistake_in_body("whole: egg, Hens\nmix\n  1 egg\n  {each("1 onion", "2 kg hen")}")
    == "3: \"Hens\" isn't counted anywhere in the recipe"
  expect mistake_in_body("whole: eggs\nmix\n  1 egg\n  {each("1 1/2 eggs", "0.5 egg (9 g each)")}")
    == "6: \"eggs\" is listed as whole, so give a whole number"
}

test "there's at most one whole line, straight after the servings" {
  expect mistake_in_body("whole: egg") == "2: the recipe has no operations"
  expect mistake_in_body("whole: egg\nwhole: egg\nmix: 1 egg").starts_with("4: \"whole\" isn't")
  expect mistake_in_body("mix as dough: 1 egg\nwhole: egg").starts_with("4: \"whole\" isn't")
}
