// The English grammar that the sentences need.

// Food words that the rules below would get wrong, as (singular, plural).
const irregular_nouns: List<(Text, Text)> = [
  ("leaf", "leaves"),
  ("loaf", "loaves"),
  ("half", "halves"),
  ("chilli", "chillies"),
  ("tomato", "tomatoes"),
  ("potato", "potatoes"),
  ("mango", "mangoes"),
  ("cookie", "cookies"),
  ("brownie", "brownies"),
  ("pie", "pies"),
  ("quiche", "quiches"),
  ("brioche", "brioches"),
  ("fish", "fish"),
  ("squid", "squid"),
  ("trout", "trout"),
  ("molasses", "molasses"),
]

pub fn singular_word(word: Str) -> Text {
  if irregular_nouns.first_where(pair => pair.1 == word) is some(pair) { return pair.0 }
  if word.ends_with("ss") or word.ends_with("us") or word == "s" { return word }
  if word.strip_suffix("ies") is some(stem) { return "{stem}y" }
  if ["ches", "shes", "sses", "xes"].any(ending => word.ends_with(ending)) {
    return word.trim_suffix("es")
  }

  word.trim_suffix("s")
}

fn plural_word(word: Str) -> Text {
  if irregular_nouns.first_where(pair => pair.0 == word) is some(pair) { return pair.1 }
  if singular_word(word) != word { return word }
  if ["ch", "sh", "s", "x"].any(ending => word.ends_with(ending)) { return "{word}es" }
  if word.strip_suffix("y") is some(stem) and not ["a", "e", "o"].any(v => stem.ends_with(v)) {
    return "{stem}ies"
  }

  "{word}s"
}

// Changes the noun in a name: the last word of "red onion", but the first of "clove of garlic".
fn inflect(name: Str, change: fn(Str) -> Text) -> Text {
  var words: List<Text> = name.words().map(word => "{word}")
  end = words.find_where(word => word == "of") else words.size
  if end > 0 { words[end - 1] = change(words[end - 1]) }
  words.join(" ")
}

pub fn singular(name: Str) -> Text { inflect(name, singular_word) }

pub fn plural(name: Str) -> Text { inflect(name, plural_word) }

// Joins items as in "a, b and c".
pub fn series(items: [Text]) -> Text {
  if items.size < 2 { return items.join("") }
  "{items[..items.size - 1].join(", ")} and {items[items.size - 1]}"
}

expect ["red onions", "bay leaves", "berries", "peaches", "cloves of garlic"].map(n => singular(n))
  == ["red onion", "bay leaf", "berry", "peach", "clove of garlic"]

expect ["tomato", "anchovy", "turkey", "baking dish", "eggs", "slice of ham"].map(n => plural(n))
  == ["tomatoes", "anchovies", "turkeys", "baking dishes", "eggs", "slices of ham"]

expect singular("couscous") == "couscous" and singular("watercress") == "watercress"
expect series(["a"]) == "a" and series(["a", "b", "c"]) == "a, b and c"
