// The English grammar that the sentences need.
import unicode

// Food words that the rules below would get wrong, as (singular, plural).
const irregular_nouns: List<(Text, Text)> = [
  ("leaf", "leaves"),
  ("loaf", "loaves"),
  ("half", "halves"),
  ("chilli", "chillies"),
  ("tomato", "tomatoes"),
  ("potato", "potatoes"),
  ("mango", "mangoes"),
  ("cookie", "cookies"),
  ("brownie", "brownies"),
  ("pie", "pies"),
  ("quiche", "quiches"),
  ("brioche", "brioches"),
  ("fish", "fish"),
  ("squid", "squid"),
  ("trout", "trout"),
  ("molasses", "molasses"),
  ("haggis", "haggis"),
  ("frais", "frais"),
  ("pois", "pois"),
  ("gras", "gras"),
  ("cassis", "cassis"),
  ("pastis", "pastis"),
  ("calvados", "calvados"),
]

fn visible(text: Str) -> Text {
  unicode.split_where(text, unicode.is_default_ignorable).join("")
}

// A form for comparing names, which ignores case and whatever a reader couldn't see.
pub fn key(name: Str) -> Text { unicode.words(unicode.name_key(visible(name))).join(" ") }

pub fn singular_word(word: Str) -> Text {
  if irregular_nouns.first_where(pair => pair.1 == word) is some(pair) { return pair.0 }
  if word.ends_with("ss") or word.ends_with("us") or word == "s" { return word }
  if word.strip_suffix("ies") is some(stem) { return "{stem}y" }
  if ["ches", "shes", "sses", "xes"].any(ending => word.ends_with(ending)) {
    return word.trim_suffix("es")
  }

  word.trim_suffix("s")
}

fn plural_word(word: Str) -> Text {
  if irregular_nouns.first_where(pair => pair.0 == word) is some(pair) { return pair.1 }
  if singular_word(word) != word { return word }
  if ["ch", "sh", "s", "x"].any(ending => word.ends_with(ending)) { return "{word}es" }
  if word.strip_suffix("y") is some(stem) and not ["a", "e", "o"].any(v => stem.ends_with(v)) {
    return "{stem}ies"
  }

  "{word}s"
}

// Changes a word's ending, and keeps its capitals.
fn inflect_word(word: Str, change: fn(Str) -> Text) -> Text {
  lower = word.lower_ascii()
  changed = change(lower)
  var kept = 0
  while kept < min(lower.size, changed.size) and lower[kept] == changed[kept] { kept += 1 }

  is_capitals = word != lower and word == word.upper_ascii()
  "{word[..kept]}{if is_capitals { changed[kept..].upper_ascii() } else { changed[kept..] }}"
}

// Changes the noun in a name: the last word of "red onion", but the first of "clove of garlic".
fn inflect(name: Str, change: fn(Str) -> Text) -> Text {
  var words: List<Text> = name.words().map(word => "{word}")
  end = words.find_where(word => word.lower_ascii() == "of") else words.size
  if end > 0 {
    words[end - 1] = inflect_word(visible(words[end - 1]), change)
  }

  words.join(" ")
}

pub fn singular(name: Str) -> Text { inflect(name, singular_word) }

pub fn plural(name: Str) -> Text { inflect(name, plural_word) }

// Whether a phrase's last words are the plural of a name, which is given as a key in the singular.
pub fn ends_in_plural(phrase: Str, name: Str) -> Bool {
  ending = key(phrase).words().list().last_items(name.words().count()).join(" ")

  // "Mangos" is a plural too, though it isn't the one that we'd write.
  ending == plural(name) or (ending != name and singular(ending) == name)
}

// What comes before an item in a series such as "a, b and c".
pub fn separator(position: Int, count: Int) -> Str {
  if position == 0 { "" } else if position == count - 1 { " and " } else { ", " }
}

pub fn series(items: [Text]) -> Text {
  var text = ""
  for position, item in items { text += "{separator(position, items.size)}{item}" }
  text
}

pub fn capitalized(text: Str) -> Text {
  first = text.first_chars(1)
  "{unicode.upper(first)}{text[first.size..]}"
}

const cardinals: List<Text> = [
  "one", "two", "three", "four", "five", "six", "seven", "eight", "nine",
]

const ordinals: List<Text> = [
  "first", "second", "third", "fourth", "fifth", "sixth", "seventh", "eighth", "ninth", "tenth",
]

pub fn ordinal(number: Int) -> Text {
  if ordinals.get(number - 1) is some(word) { return word }
  if number % 100 is 11..=13 { return "{number}th" }
  "{number}{match number % 10 { 1 => "st"; 2 => "nd"; 3 => "rd"; else => "th" }}"
}

// Words a fraction that's less than one, as in "a third", or with `is_another`, "another third".
pub fn fraction(numerator: Int, denominator: Int, is_another: Bool) -> Text {
  require 0 < numerator < denominator

  common = numerator.gcd(denominator)
  (count, size) = (numerator / common, denominator / common)
  another = if is_another { "another " } else { "" }
  if size > ordinals.size { return "{another}{count}/{size}" }
  if size == 2 { return "{another}half" }

  part = if size == 4 { "quarter" } else { ordinal(size) }
  if count > 1 { return "{another}{cardinals[count - 1]} {part}s" }
  "{if is_another { "another" } else if size == 8 { "an" } else { "a" }} {part}"
}

pub fn duration(seconds: Int) -> Text {
  units = [(seconds / 3600, "hour"), (seconds / 60 % 60, "minute"), (seconds % 60, "second")]
  units.filter(((count, _)) => count > 0).map(((count, unit)) => count.with_noun(unit)).join(" ")
}

expect ["red onions", "bay leaves", "berries", "peaches", "cloves of garlic"].map(n => singular(n))
  == ["red onion", "bay leaf", "berry", "peach", "clove of garlic"]

expect ["tomato", "anchovy", "turkey", "baking dish", "eggs", "slice of ham"].map(n => plural(n))
  == ["tomatoes", "anchovies", "turkeys", "baking dishes", "eggs", "slices of ham"]

expect singular("couscous") == "couscous" and singular("watercress") == "watercress"

expect ["eggs", "hard-boiled EGGS", "boiled egg", "egg mixture", "nutmeggs"].map(
  p => ends_in_plural(p, "egg")
) == [true, true, false, false, false]

expect ends_in_plural("peeled cloves of garlic", "clove of garlic")
expect ends_in_plural("fried trout", "trout") and ends_in_plural("ripe mangos", "mango")
expect not ends_in_plural("yolks", "egg yolk")
expect series(["a"]) == "a" and series(["a", "b", "c"]) == "a, b and c"
expect [2, 11, 21, 22, 100].map(ordinal) == ["second", "11th", "21st", "22nd", "100th"]

expect [(2, 4), (1, 8), (3, 4), (1, 12)].map(((a, b)) => fraction(a, b, false))
  == ["half", "an eighth", "three quarters", "1/12"]

expect fraction(1, 3, true) == "another third" and fraction(2, 5, true) == "another two fifths"
expect duration(3690) == "1 hour 1 minute 30 seconds" and duration(7200) == "2 hours"
