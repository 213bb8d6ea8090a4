fn amount(text: Str) -> Amount { parse(text.words().list()).0 }

test "an amount is printed as it's written" {
  text = each(
    "250 g",
    "0.05 g",
    "7.5 ml",
    "1.25 kg",
    "1234 g",
    "2 l",
    "1/3 tsp",
    "4 tsp",
    "1 1/2 tbsp",
    "1 pinch",
    "2 pinches",
    "3",
    "1 3/4",
  )
  expect amount(text).text() == text
}

test "an amount is printed in the unit that suits its size" {
  expect amount("1500 ml").text() == "1.5 l"
  expect amount("1/8 kg").text() == "125 g"
  expect amount("6 tsp").text() == "2 tbsp"
  expect amount("7 tsp").text() == "2 tbsp + 1 tsp"
  expect amount("0.5").text() == "1/2"
}

test "a bad number is refused" {
  expect amount(each("", "x", "-1", "1/0", "1.", ".5", "1/2/3", "200g")) fails :unreadable
  expect amount(each("0", "0.0 g", "0/4")) fails :zero
  expect amount(each("100001", "101 kg", "99999999999999999999")) fails :too_large
  expect amount(each("1/7", "1/3 g", "0.001 ml")) fails :too_fine
}
