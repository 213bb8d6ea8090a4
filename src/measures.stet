// The words that people write amounts with, most of which this program can't convert. They have to
// be recognised, or they'd be taken for part of a name.
import unicode
import ./english

const units: List<Text> = [
  "mg", "g", "gm", "gr", "gram", "gramme", "kg", "kilo", "kilogram", "kilogramme", "oz", "ounce",
  "lb", "pound", "ml", "millilitre", "milliliter", "cl", "dl", "l", "ltr", "litre", "liter", "cup",
  "pt", "pint", "qt", "quart", "gallon", "tsp", "teaspoon", "dsp", "dessertspoon", "tb", "tbsp",
  "tablespoon", "spoon", "spoonful", "pinch",
]

const containers: List<Text> = [
  "bag", "bottle", "bowl", "box", "bunch", "can", "carton", "crate", "dozen", "handful", "jar",
  "net", "pack", "packet", "punnet", "sack", "tin", "tray", "tub",
]

// What cookware is sized in, besides those units.
const dimensions: List<Text> = ["mm", "cm", "centimetre", "centimeter", "in", "inch", "hole"]

const joining_words: List<Text> = ["and", "&", "plus", "or", "to", "dozen"]

fn is_among(word: Str, choices: [Text]) -> Bool {
  letters = unicode.trim_where(word, c => not unicode.is_letter(c))
  choices.has(english.singular_word(english.key(letters)))
}

fn has_number(word: Str) -> Bool {
  word.chars.any(c => unicode.category(c) is :decimal_number | :other_number)
}

// Whether words that follow a number carry it on, as in "2 to 3 eggs" or "1 ½ onions".
pub fn continue_number(words: [Str]) -> Bool {
  first = words.first() else return false
  joining_words.has(english.key(first))
    or first.contains("\u{2044}")
    or first.first_chars(1).chars
      .any(c => unicode.category(c) is :other_number | :dash_punctuation | :math_symbol)
}

// Whether they have a number with a unit, such as "200 g" or "200g".
pub fn have_amount(words: [Str]) -> Bool {
  any at, word in words {
    has_number(word) and (is_among(word, units) or is_among(words.get(at + 1) else "", units))
  }
}

// Whether they say anything about how much, as "lb", "large tin of" and "x 400 g" do.
pub fn have_quantity(words: [Str]) -> Bool {
  words.any(word => has_number(word) or is_among(word, units) or is_among(word, containers))
}

// Whether words that follow a number make it a size, as in "20 cm cake tin" or "9 x 13 bowl".
pub fn make_size(words: [Str]) -> Bool {
  match words {
    ["x" | "×" | "by", next, ..] => has_number(next)
    [first, ..] if has_number(first) => first.has('/') or continue_number(words)
    [first, ..] => is_among(first, units) or is_among(first, dimensions)
    else => false
  }
}
