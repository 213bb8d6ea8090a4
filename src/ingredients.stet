// An amount of something to buy, and the room that it takes in a pan.
import unicode
import ./amounts { Amount, Measure, Servings, one }
import ./english
import ./instruction
import ./measures
import ./source { Line }

pub data Ingredient {
  name: Text,
  key: Text,  // Names with the same key are the same food, though perhaps in other sizes.
  amount: Amount,
  size: Amount?,  // Of one item, if the recipe gives it.
  unit_volume: Int,  // The room that a gram, a teaspoon or an item takes, in ticks of a millilitre.
  is_whole: Bool = false,  // It's counted, and the recipe says to keep it in one piece.
} where not is_whole or (amount.measure == :count and amount.ticks % one == 0)

// The millilitres that a common item takes. The first ending that matches wins.
const usual_sizes: List<(Text, Int)> = [
  ("egg yolk", 20),
  ("egg white", 35),
  ("egg", 55),
  ("spring onion", 15),
  ("onion", 150),
  ("shallot", 40),
  ("clove", 5),
  ("clove of garlic", 5),
  ("bay leaf", 1),
  ("carrot", 100),
  ("cherry tomato", 15),
  ("tomato", 120),
  ("potato", 200),
  ("lemon", 100),
  ("apple", 180),
]

// After one of these, a counted name needn't say "of", as in "2 cloves garlic".
const words_implying_of: List<Text> = [
  "clove", "head", "rasher", "sheet", "slice", "sprig", "stalk", "stick",
]

// A counted name, with the "of" that's left out of "cloves garlic" but not of "celery sticks".
fn with_implied_of(words: [Str]) -> Text {
  keys = words.map(word => english.key(word))
  if not keys.has("of")
      and keys.find_where(key => words_implying_of.has(english.singular_word(key))) is some(at)
      and at < words.size - 1 {
    return "{words[..at + 1].join(" ")} of {words[at + 1..].join(" ")}"
  }

  words.join(" ")
}

// One onion is the same thing as two onions, but 5 g pepper isn't the same as 300 g peppers.
fn key_of(name: Str, measure: Measure) -> Text {
  if measure == :count { english.singular(english.key(name)) } else { english.key(name) }
}

// The key that a name would have if it were counted.
pub fn counted_key(name: Str) -> Text { key_of(with_implied_of(unicode.words(name)), :count) }

fn usual_size(name: Str) -> Int? {
  spaced = " {key_of(name, :count)}"
  (try usual_sizes.first_where(pair => spaced.ends_with(" {pair.0}"))).1 * one
}

// Reads the "150 g each)" that follows a bracket.
fn parse_size(line: Line, text: Str) -> Amount {
  words = unicode.words(text.strip_suffix(" each)") else "")
  expected = line.mistake("expected a size such as (150 g each) at the end of the line")
  (size, used) = amounts.parse(words) catch _ { fail expected }
  if used != words.size or size.measure is not :mass | :volume { fail expected }
  size
}

// Reads "200 g flour", "1 pinch of salt" or "2 leeks (200 g each)".
pub fn parse(line: Line, text: Str) -> Ingredient {
  (described, size_text) = text.cut('(')
  words = unicode.words(described)
  (amount, used) = amounts.parse(words) catch e { fail line.mistake(e.message) }
  name_words = words[if words.get(used) == "of" { used + 1 } else { used }..]
  var name = instruction.parse_name(line, name_words)
  if name.starts_with("the ") {
    // Otherwise "100 ml of the sauce" would put sauce on the list of things to buy.
    fail line.mistake("what's made earlier is divided by fractions, as in \"1/4 of {name}\"")
  }

  // A name isn't scaled, so it can't hold any of the amount. "2 400 g tins" is still two tins.
  if measures.continue_number(name_words)
      or measures.join_on_second_number(name_words)
      or (amount.measure != :count and measures.have_number_with_unit(name_words)) {
    fail line.mistake("give just one amount, as in \"1 1/2 onions\" or \"1.2 kg flour\"")
  }

  if size_text is not none and amount.measure != :count {
    fail line.mistake("only something that's counted takes a size in brackets")
  }

  if amount.measure == :count { name = with_implied_of(name_words) }
  size: Amount? = if size_text is some(written) { parse_size(line, written) } else { none }
  unit_volume = match amount.measure {
    :mass | :volume => one
    :spoons => 5 * one
    :pinches => one / 4
    :count if size is some(given) => given.ticks
    :count if measures.have_number_unit_or_container(name_words) => fail line.mistake(
      "use g, kg, ml, l, tsp, tbsp or pinch, or count with a size, as in \"2 tins of tomatoes (400 g each)\""
    )
    :count => usual_size(name) else fail line.mistake(
      "use g, kg, ml, l, tsp, tbsp or pinch, or say how big one is, as in \"{described.trim()} (150 g each)\""
    )
  }

  Ingredient { name, key: key_of(name, amount.measure), amount, size, unit_volume }
}

pub fn Ingredient.scaled(self, from: Servings, to: Servings) -> Ingredient {
  amount = if @is_whole { @amount.scaled_whole(from, to) } else { @amount.scaled(from, to) }
  Ingredient { ..self, amount }
}

// The name, in the singular or the plural as its amount needs.
pub fn Ingredient.noun(self) -> Text { @noun_for(is_plural: @amount.ticks > one) }

pub fn Ingredient.noun_for(self, is_plural: Bool) -> Text {
  if @amount.measure != :count { return @name }
  if is_plural { english.plural(@name) } else { english.singular(@name) }
}

pub fn Ingredient.text(self) -> Text {
  "{@amount.text()} {if @amount.measure == :pinches { "of " } else { "" }}{@noun()}"
}

// As in "1 chicken (1.8 kg)" or "2 leeks (200 g each)". A usual size isn't shown.
pub fn Ingredient.text_with_size(self) -> Text {
  size = @size else return @text()
  "{@text()} ({size.text()}{if @amount.ticks == one { "" } else { " each" }})"
}
