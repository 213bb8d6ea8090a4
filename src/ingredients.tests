import unicode
import ./phrases
import ./source { Mistake }

fn read(text: Str) -> Ingredient { parse(Line { number: 1, indent: 0, text }, text) }

test "an ingredient's name agrees with its amount" {
  expect read("2 onion").text() == "2 onions"
  expect read("1/2 onions").text() == "1/2 onion"
  expect read("400 g chopped tomatoes").text() == "400 g chopped tomatoes"
  expect read("2 pinch salt").text() == "2 pinches of salt"
}

type Spelling = capitals | first_capital | no_break_spaces | separate_accents | soft_hyphen

fn respelled(name: Str, spelling: Spelling) -> Text {
  match spelling {
    :capitals => unicode.upper(name)
    :first_capital => name.words().map(word => english.capitalized(word)).join(" ")
    :no_break_spaces => name.replace(" ", "\u{a0}")
    :separate_accents => unicode.nfd(name)
    :soft_hyphen => "{name[..1]}\u{ad}{name[1..]}"
  }
}

test "how a name is typed doesn't change what it is, or its singular and plural" {
  (single, several) = each(
    ("egg", "eggs"),
    ("cherry tomato", "cherry tomatoes"),
    ("clove of garlic", "cloves of garlic"),
    ("anchovy", "anchovies"),
    ("peach", "peaches"),
    ("curry leaf", "curry leaves"),
    ("jalapeño", "jalapeños"),
    ("haggis", "haggis"),
  )
  spelling = each(Spelling.all)
  written = respelled(each(single, several), spelling)
  (count, noun) = each((1, single), (2, several))

  found = read("{count} {written} (9 g each)")
  expect found.key == read("1 {single} (9 g each)").key
  expect phrases.keys_of(found.noun()) == phrases.keys_of(single)
  expect unicode.nfc(unicode.lower(found.noun())).replace("\u{ad}", "") == noun
}

test "an item's size is given, or else a usual one" {
  expect read("2 leeks (200 g each)").unit_volume == 200 * one
  expect read("2 red onions").unit_volume == 150 * one
  expect read("2 spring onions").unit_volume == 15 * one
  expect read("2 onions (80 ml each)").unit_volume == 80 * one
}

test "a bad ingredient is refused" {
  expect read(
    each(
      "2 leeks",
      "2 cups flour",
      "200 g",
      "100 ml of the sauce",
      "2 leeks (big)",
      "2 leeks (2 each)",
      "1 g salt (1 g each)",
      "50 g butter, soft",
    )
  ) fails Mistake { line: 1, .. }
}

test "part of an amount is never taken for part of the name" {
  expect read(
    each("4 Kg potatoes", "500 grams potatoes", "1 ½ onions", "2 to 3 eggs", "1 tbsp + 1 tsp oil")
  ) fails Mistake { line: 1, .. }
}
