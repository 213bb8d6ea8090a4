import ./source { Mistake }

fn read(text: Str) -> Ingredient { parse(Line { number: 1, indent: 0, text }, text) }

test "an ingredient's name agrees with its amount" {
  expect read("2 onion").text() == "2 onions"
  expect read("1/2 onions").text() == "1/2 onion"
  expect read("400 g chopped tomatoes").text() == "400 g chopped tomatoes"
  expect read("2 pinch salt").text() == "2 pinches of salt"
}

test "an item's size is given, or else a usual one" {
  expect read("2 leeks (200 g each)").unit_volume == 200 * one
  expect read("2 red onions").unit_volume == 150 * one
  expect read("2 spring onions").unit_volume == 15 * one
  expect read("2 onions (80 ml each)").unit_volume == 80 * one
}

test "a bad ingredient is refused" {
  expect read(
    each(
      "2 leeks",
      "2 cups flour",
      "200 g",
      "100 ml of the sauce",
      "2 leeks (big)",
      "2 leeks (2 each)",
      "1 g salt (1 g each)",
      "50 g butter, soft",
    )
  ) fails Mistake { line: 1, .. }
}
