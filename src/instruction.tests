import ./source { Mistake }

fn read(text: Str) -> Instruction {
  parse(Line { number: 7, indent: 0, text }, text.words().list())
}

test "every clause is read" {
  expect read(
    "gently fry in a frying pan in batches of 150 ml for 1 1/2 min as thin pancakes until brown at the edges"
  )
    == Instruction {
      verb: :fry,
      manner: "gently",
      cookware: :frying_pan,
      batch_limit: 150 * amounts.one,
      seconds: 90,
      name: "thin pancakes",
      until: "brown at the edges",
    }

  expect read("bake at {each("180 C", "180C", "180°C")} for 1 h")
    == Instruction { verb: :bake, celsius: 180, seconds: 3600 }
}

test "a bad instruction says what's wrong" {
  (text, message) = each(
    ("flambé", "isn't an amount, or one of the operations: add, bake,"),
    ("chop 2 onions", "goes after a colon"),
    ("simmer", "say how long"),
    ("simmer for 5", "expected a time"),
    ("simmer for 0 min", "more than 0"),
    ("simmer for 5 min for 6 min", "given twice"),
    ("bake for 5 min", "say how hot"),
    ("bake for 5 min at 350 F", "expected a temperature"),
    ("fry for 5 min at 180 C", "only the oven"),
    ("fry for 5 min in bowl", "you can't fry in a bowl"),
    ("chop in batches of 1 l", "only what's done in cookware"),
    ("mix in bucket", "expected one of: bowl,"),
    ("mix as", "a name is missing"),
    ("mix as this, that", "can't have commas"),
    ("mix until", "until what?"),
  )
  _ = read(text) catch Mistake(e) {
    expect e.line == 7 and e.message.contains(message)
    return
  }

  expect false
}
