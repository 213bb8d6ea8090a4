// The words that people write amounts with, most of which this program can't convert. They have to
// be recognised, or they'd be taken for part of a name.
import unicode
import ./english

const units: List<Text> = [
  "mg", "g", "gm", "gr", "gram", "gramme", "kg", "kilo", "kilogram", "kilogramme", "oz", "ounce",
  "lb", "pound", "ml", "millilitre", "milliliter", "cl", "dl", "l", "ltr", "litre", "liter", "cup",
  "pt", "pint", "qt", "quart", "gallon", "tsp", "teaspoon", "dsp", "dessertspoon", "tb", "tbsp",
  "tablespoon", "spoon", "spoonful", "pinch",
]

const containers: List<Text> = [
  "bag", "bottle", "bowl", "box", "bunch", "can", "carton", "crate", "dozen", "handful", "jar",
  "net", "pack", "packet", "punnet", "sack", "tin", "tray", "tub",
]

// What cookware is sized in, besides those units.
const dimensions: List<Text> = ["mm", "cm", "centimetre", "centimeter", "in", "inch", "hole"]

// What carries a number on, as in "2 to 3 eggs" or "1 and a half onions".
const words_continuing_number: List<Text> = ["and", "&", "plus", "or", "to", "dozen"]

// What brings a second food into a name, as in "milk and 2 eggs".
const words_before_second_food: List<Text> = ["and", "or", "and/or", "plus", "in", "with", "&", "+"]

fn is_among(word: Str, choices: [Text]) -> Bool {
  letters = unicode.trim_where(word, c => not unicode.is_letter(c))
  choices.has(english.singular_word(english.key(letters)))
}

fn is_figure(c: Char) -> Bool { unicode.category(c) is :decimal_number | :other_number }

fn has_number(word: Str) -> Bool { word.chars.any(is_figure) }

// What follows the "3.5", "1/2" or "70-85" that a text begins with.
fn after_figures(text: Str) -> Str {
  unicode
    .split_prefix_where(text, c => {
      is_figure(c) or c is '.' | '/' | '\u{2044}' or unicode.category(c) is :dash_punctuation
    }).1
    .trim_start()
}

// Whether they begin with a number in figures, other than a percentage such as "1 1/2%", "2 per
// cent" or "70 to 85%".
fn begin_with_plain_number(words: [Str]) -> Bool {
  first = words.first() else return false
  if not has_number(first.trim_prefix(".").first_chars(1)) { return false }

  // A fraction or a range goes on for another word or two.
  text = words.first_items(5).join(" ").replace(" to ", "-").replace(" - ", "-")
  rest = after_figures(text)
  next = rest.cut(' ').0
  unit = if next.has('/') or continue_number([next]) { after_figures(rest) } else { rest }
  not ["%", "percent", "per cent"].any(sign => unit.starts_with(sign))
}

// Whether they add a number of something else, as in "milk and 2 eggs" or "milk+2 eggs".
pub fn join_on_second_number(words: [Str]) -> Bool {
  spaced = english.key(words.join(" ")).replace("&", " & ").replace("+", " + ")
  keys = spaced.words().list()
  any at, key in keys {
    words_before_second_food.has(key) and begin_with_plain_number(keys[at + 1..])
  }
}

// Whether words that follow a number carry it on, as in "2 to 3 eggs" or "1 ½ onions".
pub fn continue_number(words: [Str]) -> Bool {
  first = words.first() else return false
  words_continuing_number.has(english.key(first))
    or first.contains("\u{2044}")
    or first.first_chars(1).chars
      .any(c => unicode.category(c) is :other_number | :dash_punctuation | :math_symbol)
}

// Whether they have a number with a unit, such as "200 g" or "200g".
pub fn have_number_with_unit(words: [Str]) -> Bool {
  any at, word in words {
    has_number(word) and (is_among(word, units) or is_among(words.get(at + 1) else "", units))
  }
}

// Whether they say anything about how much, as "lb", "large tin of" and "x 400 g" do.
pub fn have_number_unit_or_container(words: [Str]) -> Bool {
  words.any(word => has_number(word) or is_among(word, units) or is_among(word, containers))
}

// Whether words that follow a number make it a size, as in "20 cm cake tin" or "9 x 13 bowl".
pub fn make_size(words: [Str]) -> Bool {
  match words {
    ["x" | "×" | "by", next, ..] => has_number(next)
    [first, ..] if has_number(first) => first.has('/') or continue_number(words)
    [first, ..] => is_among(first, units) or is_among(first, dimensions)
    else => false
  }
}
