import unicode
import ./phrases
import ./source { Mistake }

fn read(text: Str) -> Ingredient { parse(Line { number: 1, indent: 0, text }, text) }

test "an ingredient's name agrees with its amount" {
  expect read("2 onion").text() == "2 onions"
  expect read("1/2 onions").text() == "1/2 onion"
  expect read("400 g chopped tomatoes").text() == "400 g chopped tomatoes"
  expect read("2 pinch salt").text() == "2 pinches of salt"
}

test "it's the rashers and the sticks that are counted, and not the bacon or the celery" {
  expect read("8 rashers bacon (25 g each)").text() == "8 rashers of bacon"
  expect read("2 stick celery (40 g each)").text() == "2 sticks of celery"
  expect read("1 cloves garlic (5 g each)").text() == "1 clove of garlic"
}

type Spelling = capitals | first_capital | no_break_spaces | separate_accents | soft_hyphen

fn respelled(name: Str, spelling: Spelling) -> Text {
  match spelling {
    :capitals => unicode.upper(name)
    :first_capital => name.words().map(word => english.capitalized(word)).join(" ")
    :no_break_spaces => name.replace(" ", "\u{a0}")
    :separate_accents => unicode.nfd(name)
    :soft_hyphen => "{name[..1]}\u{ad}{name[1..]}"
  }
}

test "how a name is typed doesn't change what it is, or its singular and plural" {
  (single, several) = each(
    ("egg", "eggs"),
    ("cherry tomato", "cherry tomatoes"),
    ("clove of garlic", "cloves of garlic"),
    ("anchovy", "anchovies"),
    ("peach", "peaches"),
    ("curry leaf", "curry leaves"),
    ("jalapeño", "jalapeños"),
    ("haggis", "haggis"),
  )
  spelling = each(Spelling.all)
  written = respelled(each(single, several), spelling)
  (count, noun) = each((1, single), (2, several))

  found = read("{count} {written} (9 g each)")
  expect found.key == read("1 {single} (9 g each)").key
  expect phrases.keys_of(found.noun()) == phrases.keys_of(single)
  expect unicode.nfc(unicode.lower(found.noun())).replace("\u{ad}", "") == noun
}

const words_before_of: List<Text> = [
  "clove", "head", "rasher", "sheet", "slice", "sprig", "stalk", "stick",
]

// The words that names are drawn from.
type Word = thin | garlic | lemon | sticky | of | before_of(index: u8, is_plural: Bool)

fn Word.spelled(self, spelling: Spelling?) -> Text {
  word = match self {
    :before_of(index, is_plural) => "{words_before_of[index % 8]}{if is_plural { "s" } else { "" }}"
    else => "{self}"
  }

  if spelling is some(way) { respelled(word, way) } else { word }
}

fn reading(text: Str) -> Ingredient? {
  read(text) catch _ { none }
}

test "a clove or a slice of something reads the same with or without its \"of\"" (
  index: u8,
  is_plural: Bool,
  is_thin: Bool,
  food: (Word, List<Word>),
  spelling: Spelling?,
) {
  counted =
    "{if is_thin { "thin " } else { "" }}{Word.before_of(index, is_plural).spelled(spelling)}"
  rest = ([food.0] + food.1).filter(word => word != :of).map(word => word.spelled(spelling))
  name = if rest.is_empty() { "garlic" } else { rest.join(" ") }
  (count, size) = (each("1/2", "1", "3"), each("", " (5 g each)"))
  expect reading("{count} {counted} {name}{size}") == reading("{count} {counted} of {name}{size}")
}

test "no other name gains an \"of\"" (before: List<Word>, last: Word, spelling: Spelling?) {
  name = (["fresh".text()] + (before + [last]).map(word => word.spelled(spelling))).join(" ")
  expect read("2 {each("g", "tsp", "pinches")} {name}").name == name
  if before.has(:of) or last == :of or not before.any(word => word is :before_of(_, _)) {
    expect read("2 {name} (5 g each)").name == name
  }
}

test "an item's size is given, or else a usual one" {
  expect read("2 leeks (200 g each)").unit_volume == 200 * one
  expect read("2 red onions").unit_volume == 150 * one
  expect read("2 spring onions").unit_volume == 15 * one
  expect read("2 onions (80 ml each)").unit_volume == 80 * one
}

test "each usual size is about what the item weighs" {
  (name, least, most) = each(
    ("egg yolk", 15, 22),
    ("egg white", 28, 40),
    ("egg", 48, 65),
    ("spring onion", 10, 25),
    ("onion", 110, 200),
    ("shallot", 25, 50),
    ("garlic clove", 3, 7),
    ("clove of garlic", 3, 7),
    ("bay leaf", 1, 2),
    ("carrot", 60, 120),
    ("cherry tomato", 10, 20),
    ("tomato", 80, 150),
    ("potato", 150, 250),
    ("lemon", 80, 130),
    ("apple", 130, 200),
  )
  expect least * one <= read("1 {name}").unit_volume <= most * one
}

test "a bad ingredient is refused" {
  expect read(
    each(
      "2 leeks",
      "2 cups flour",
      "200 g",
      "100 ml of the sauce",
      "2 leeks (big)",
      "2 leeks (2 each)",
      "1 g salt (1 g each)",
      "50 g butter, soft",
    )
  ) fails Mistake { line: 1, .. }
}

test "part of an amount is never taken for part of the name" {
  expect read(
    each("4 Kg potatoes", "500 grams potatoes", "1 ½ onions", "2 to 3 eggs", "1 tbsp + 1 tsp oil")
  ) fails Mistake { line: 1, .. }
}

// The millilitres that an ingredient is taken to need, or none if it's refused.
fn room_for(text: Str) -> Int? {
  found = read(text) catch _ { return none }
  found.amount.ticks * found.unit_volume / one / one
}

test "however an amount is written, it's either understood or refused" {
  (amount, millilitres) = each(
    ("2 kg", 2000),
    ("2 KG", 2000),
    ("2 kgs", 2000),
    ("2 kilos", 2000),
    ("2 Kilograms", 2000),
    ("500 G", 500),
    ("500 grams", 500),
    ("500 gr.", 500),
    ("500\u{a0}g", 500),
    ("1 000 g", 1000),
    ("2 L", 2000),
    ("2 litres", 2000),
    ("50 cl", 500),
    ("2 Tbsp", 30),
    ("2 tablespoons", 30),
    ("2 lb", 907),
    ("2 lbs.", 907),
    ("2 pounds", 907),
    ("8 oz", 227),
    ("2 cups", 480),
    ("2 pints", 1136),
    ("2 tins", 800),
    ("2 400g cans", 800),
    ("2 x 400 g", 800),
    ("1 bag", 1000),
    ("1 large punnet", 500),
    ("1 kg 200 g", 1200),
    ("1 kg 200g", 1200),
    ("1 tbsp plus 1 tsp", 20),
    ("1 l and 500 ml", 1500),
    ("1 ½ kg", 1500),
    ("100 g to 200 g", 150),
  )
  food = each("potatoes", "new potatoes", "cherry tomatoes", "egg whites", "flour")
  if room_for("{amount} {food}") is some(room) { expect room == millilitres }
}

test "however a count is written, it's either understood or refused" {
  (count, halves) = each(
    ("1 1/2", 3),
    ("1 ½", 3),
    ("1 1\u{2044}2", 3),
    ("1 and a half", 3),
    ("1 & 1/2", 3),
    ("1 + 1", 4),
    ("2 to 3", 5),
    ("2 or 3", 5),
    ("2 - 3", 5),
    ("2 –3", 5),
    ("1 dozen", 24),
  )
  food = each("onions", "leeks (150 g each)")
  if room_for("{count} {food}") is some(room) { expect room == halves * 75 }
}

test "a name may still have a number or a measure in it" {
  text = each(
    "200 g 00 flour",
    "100 g 70% chocolate",
    "1 tsp Chinese 5 spice",
    "200 g pound cake",
    "50 g 'nduja",
    "500 g 2 cm potato cubes",
    "2 free-range eggs",
    "2 Maris Piper potatoes",
    "2 cloves of garlic",
    "2 tins of tomatoes (400 g each)",
    "2 400 g tins of tomatoes (400 g each)",
    "2 9-inch tortillas (60 g each)",
  )
  expect read(text).text() == text.cut_text(" (").0
}

const joints: List<Text> = [" and ", " or ", " plus ", " in ", " with ", " & ", " + ", " and/or "]

fn with_size(text: Str) -> Text {
  "{text}{if text.contains("steaks") { " (250 g each)" } else { "" }}"
}

test "a number that's joined on to a name is refused, however it's typed" {
  joint = each(joints + ["+", " +", "&", " AND ", " With ", "\u{a0}in\u{a0}", " pl\u{ad}us "])
  number = each("2", "1/2", "½", "1½", "1 1/2", "0.5", ".5", "2-3", "2 to 3", "2x", "２")
  food = each("eggs", "tbsp oil", "70% bars")
  for first in ["200 ml milk", "1 pinch of salt", "2 onions", "4 steaks"] {
    message = read(with_size("{first}{joint}{number} {food}")).text() catch Mistake(e) { e.message }
    expect message.starts_with("give just one amount")
  }
}

test "a name may join on a percentage, or anything but a number" {
  ending = each(
    "70% cocoa",
    "70 % cocoa",
    "3.5% fat",
    "1 1/2% fat",
    "70-85% cocoa",
    "70 to 85% cocoa",
    "2 per cent fat",
    "2 Percent fat",
    "pepper",
    "two eggs",
    "vitamin B12",
    "type 00 flour",
  )
  first = each("200 ml milk", "1 pinch of salt", "4 steaks")
  expect reading(with_size("{first}{each(joints)}{ending}")) is not none
}

test "a size that's joined on is refused too" {
  expect read("500 g potatoes in 2 cm cubes") fails Mistake { line: 1, .. }
}

test "a word that only ends like a joining word doesn't join" {
  name =
    each("type 00 flour", "plain 00 flour", "island 5 spice", "stir-in 5 spice", "3-in-1 coffee")
  expect read("200 g {name}").name == name
}
