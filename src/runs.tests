import ./samples { for_two, home }

// Lists the runs that use cookware.
fn runs_of(body: Str, kitchen: [Vessel]) -> List<Text> {
  dish = for_two(body)
  group(dish, kitchen).filter_map(run => {
    names = run.operations.map(index => dish.operations[index].instruction.verb.name)
    "{(try run.kinds.first()).noun}: {names.join(" ")}"
  })
}

test "food stays in one pan for as long as that suits it" {
  stew = "season: simmer for 9 min: fry for 5 min: chop: 1 onion"
  expect runs_of(stew, home()) == ["saucepan: fry simmer season"]
  expect runs_of(stew, cookware.parse("frying pan, 1 l")) == ["frying pan: fry simmer season"]
  expect runs_of("cool for 1 h: bake at 180 C for 1 h: rest for 1 h: knead: 1 kg flour", home())
    == ["bowl: knead rest", "baking dish: bake cool"]
}

test "an editor can ask for other cookware, or for small batches" {
  expect runs_of("whisk in bowl: melt: 50 g butter", home()) == ["saucepan: melt", "bowl: whisk"]
  expect runs_of("bake in frying pan at 180 C for 9 min: fry for 2 min: 2 eggs", home())
    == ["frying pan: fry bake"]
  expect runs_of("simmer for 1 h: brown for 5 min in batches of 300 ml: 1 kg beef", home())
    == ["frying pan: brown", "saucepan: simmer"]
}

test "whisking leaves ovenware for a bowl, even if it's only baked in afterwards" {
  verb = each("blend", "whisk", "beat", "whip")
  expect runs_of("{verb}: layer: 2 eggs", home()) == ["baking dish: layer", "bowl: {verb}"]
  expect runs_of("bake at 180 C for 9 min: {verb}: chill for 1 h: 2 eggs", home())
    == ["bowl: chill {verb}", "baking dish: bake"]
  expect runs_of("{verb}: chill for 1 h: 2 eggs", cookware.parse("cake tin, 1 l")) fails Shortage {
    line: 3,
    message: "the kitchen has no bowl to {verb} in",
  }
}

test "whisking that leaves ovenware may join another input's bowl, but not its saucepan" {
  body = "whisk\n  layer: 2 eggs\n  melt: 9 g butter"
  expect runs_of(body, home()) == ["baking dish: layer", "saucepan: melt", "bowl: whisk"]
  expect runs_of("{body}\n  mash: 1 apple", home())
    == ["baking dish: layer", "saucepan: melt", "bowl: mash whisk"]
}

test "other verbs stay in ovenware, and whisking stays in a pan" {
  expect runs_of("mash: layer: 2 eggs", home()) == ["baking dish: layer mash"]
  expect runs_of("whisk\n  melt: 9 g butter\n  layer: 2 eggs", home())
    == ["baking dish: layer", "saucepan: melt whisk"]
  expect runs_of("blend: roast in frying pan at 200 C for 9 min: 1 apple", home())
    == ["frying pan: roast blend"]
}

test "a mixture goes to its target, and not to its topping" {
  expect runs_of("fold\n  whip: 1 l cream\n  into melt: 1 kg chocolate", home())
    == ["bowl: whip", "saucepan: melt fold"]
  expect runs_of("top\n  slice: 1 apple\n  with whip: 1 l cream", home())
    == ["bowl: whip", "bowl: top"]
}

test "what's cut onto food in cookware is in cookware too" {
  expect runs_of("slice\n  1 apple\n  into heat: 1 l custard", home()) == ["saucepan: heat slice"]
  expect runs_of("grate\n  9 g cheese\n  over slice: 90 g bread", home()) == []
  expect runs_of("serve\n  9 g cheese\n  over heat: 1 l soup", home()) == ["saucepan: heat"]

  shared = "heat as soup: 1 l stock\nserve\n  half of the soup\n  grate\n    9 g cheese"
  expect runs_of("{shared}\n    over the rest of the soup", home())
    == ["saucepan: heat", "bowl: grate"]
}

test "missing cookware is named" {
  expect runs_of("mash\n  fry for 5 min: 1 onion", cookware.parse("bowl, 1 l")) fails Shortage {
    line: 4,
    message: "the kitchen has no frying pan or saucepan to fry in",
  }
}
