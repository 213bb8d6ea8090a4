import ./source { Mistake }

test "a kitchen has one vessel for each that's counted" {
  bowl = Vessel { name: "large bowl", kind: :bowl, capacity: 3000 * amounts.one }
  dish = Vessel { name: "baking dish", kind: :baking_dish, capacity: 750 * amounts.one }
  expect parse("2 large bowls, 3 l\n1 baking dish, 750 ml\n") == [bowl, bowl, dish]
  expect parse(home_kitchen).size == 9
}

test "a bad line is refused" {
  line = each(
    "saucepan",
    "saucepan, 3",
    "saucepan, 3 kg",
    "saucepan, 0 l",
    "saucepan, 1 l or so",
    ", 1 l",
    "kettle, 1 l",
    "0 saucepans, 1 l",
    "101 saucepans, 1 l",
  )
  expect parse("small bowl, 1 l\n{line}") fails Mistake { line: 2, .. }
}

test "two vessels can't answer to one name" {
  expect parse(
    "small bowl, 1 l\n{each("bowl", "small bowl", "red small bowl", "Small bowl", "small\u{a0} bowl")}, 2 l"
  ) fails Mistake { line: 2, .. }
}

test "a 20 cm cake tin is one tin" {
  expect parse("20 cm cake tin, 2 l").map(vessel => vessel.name) == ["20 cm cake tin"]
}

test "a size in a name is never taken for a count" {
  size = each(
    "20 cm",
    "20cm",
    "200 mm",
    "9 inch",
    "9 in.",
    "9\"",
    "9 x 13",
    "30 × 20 cm",
    "9 by 13 inch",
    "2 l",
    "2 Litre",
    "1.5 l",
    "1 1/2 quart",
    "500 ml",
    "3 pint",
    "2 lb",
    "6 cup",
    "12 hole",
  )
  name = "{size} {each(Kind.all).noun}"
  (line, count) = each((name, 1), ("1 {name}", 1), ("2 {english.plural(name)}", 2))
  expect parse("{line}, 2 l").map(vessel => vessel.name) == List.filled(count, name)
}
