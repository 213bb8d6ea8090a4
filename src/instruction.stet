// What one line of a recipe says to do, such as "gently fry in saucepan for 5 min until soft".
import ./amounts
import ./cookware { Kind }
import ./source { Line }
import ./verbs { Verb }

pub data Instruction {
  verb: Verb,
  manner: Text? = none,  // An adverb, such as "finely".
  cookware: Kind? = none,
  batch_limit: Int? = none,  // The most to do at once, in ticks of a millilitre.
  seconds: Int? = none,
  celsius: Int? = none,
  name: Text? = none,  // What the editor calls the result.
  until: Text? = none,
}

// Whether this cookware is too shallow to do it in, and the recipe doesn't insist.
pub fn Instruction.avoids(self, kind: Kind) -> Bool {
  @verb is :blend | :whisk | :beat | :whip
    and @cookware is none
    and kind is :baking_dish | :baking_tray | :cake_tin
}

const keywords: List<Text> = ["in", "for", "at", "as", "until"]
const max_days = 366
const max_celsius = 500

table seconds_in(unit: Str) -> Int? {
  "s" or "second" or "seconds"   => 1
  "min" or "minute" or "minutes" => 60
  "h" or "hour" or "hours"       => 3600
  else                           => none
}

fn parse_time(line: Line, words: [Str]) -> Int {
  {
    number = amounts.parse_number(words)
    unit = seconds_in(words[number.word_count..].join(" "))
      else fail line.mistake("expected a time such as 30 s, 5 min or 1 1/2 h")

    number.times(unit, max_days * 24 * 3600)
  } catch amounts.BadNumber(e) {
    fail line.mistake(e.message)
  }
}

fn parse_celsius(line: Line, words: [Str]) -> Int {
  degrees = words.join("").strip_suffix("C")?.trim_suffix("°").to_int()
  if degrees is some(celsius) and 1 <= celsius <= max_celsius { return celsius }
  fail line.mistake("expected a temperature such as 180 C, up to {max_celsius} C")
}

// Reads the name of an ingredient or a mixture. Punctuation would garble the sentences that it's
// in.
pub fn parse_name(line: Line, words: [Str]) -> Text {
  name = words.join(" ")
  if name.is_empty() { fail line.mistake("a name is missing") }
  if name.find_in(ascii_set(",;()")) is not none {
    fail line.mistake("a name can't have commas, semicolons or brackets: \"{name}\"")
  }

  name
}

fn without_article(words: [Str]) -> [Str] {
  if words is ["a" | "the", ..] { words[1..] } else { words }
}

fn Instruction.add_clause(edit self, line: Line, keyword: Str, words: [Str]) {
  is_repeat = match keyword {
    "in" if words is ["batches", "of", ..] =>
      replace(edit @batch_limit, cookware.parse_volume(line, words[2..])) is not none
    "in" => {
      noun = without_article(words).join(" ")
      kind = Kind.all.first_where(kind => kind.noun == noun)
        else fail line.mistake("after \"in\", expected one of: {cookware.kind_choices()}")

      replace(edit @cookware, kind) is not none
    }
    "for" => replace(edit @seconds, parse_time(line, words)) is not none
    "at" => replace(edit @celsius, parse_celsius(line, words)) is not none
    "as" => replace(edit @name, parse_name(line, without_article(words))) is not none
    "until" if not words.is_empty() => replace(edit @until, words.join(" ")) is not none
    "until" => fail line.mistake("until what?")
    else => fail line.mistake(
      "expected in, for, at, as or until, but found \"{keyword}\". What to {@verb.name} goes after a colon, or on the lines below"
    )
  }

  if is_repeat { fail line.mistake("\"{keyword}\" is given twice") }
}

fn Instruction.problem(self) -> Text? {
  style = @verb.style
  if style.needs_time and @seconds is none {
    return "say how long to {@verb.name}, as in \"for 10 min\""
  }

  if style.station == :oven and @celsius is none {
    return "say how hot the oven is, as in \"at 180 C\""
  }

  if style.station != :oven and @celsius is not none { return "only the oven takes a temperature" }
  if @cookware is some(kind) and not style.allows(kind) {
    return "you can't {@verb.name} {kind.preposition} a {kind.noun}"
  }

  if @batch_limit is not none and verbs.kinds_for(style).is_empty() {
    return "only what's done in cookware has batches"
  }

  none
}

pub fn parse(line: Line, words: [Str]) -> Instruction {
  has_manner = words.size > 1 and words[0].ends_with("ly")
  var at = if has_manner { 1 } else { 0 }
  word = words.get(at) else fail line.mistake("expected an operation or an ingredient")
  verb = Verb.from_name(word) else fail line.mistake(
    "\"{word}\" isn't an amount, or one of the operations: {Verb.all.map(verb => verb.name).sorted().join(", ")}"
  )

  var instruction = Instruction { verb, manner: if has_manner { words[0] } else { none } }
  at += 1
  while at < words.size {
    keyword = words[at]
    after = words[at + 1..]

    // "until" takes the rest of the line, so that it can say "until golden at the edges".
    length = if keyword == "until" {
      after.size
    } else {
      after.find_where(next => keywords.has(next)) else after.size
    }

    instruction.add_clause(line, keyword, after[..length])
    at += 1 + length
  }

  if instruction.problem() is some(message) { fail line.mistake(message) }
  instruction
}
