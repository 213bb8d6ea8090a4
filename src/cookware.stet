// The bowls and pans that a kitchen has, and the file that lists them.
import unicode
import ./amounts
import ./english
import ./measures
import ./source { Line }

pub table Kind | noun: Str     | preposition: Str | suits_hob: Bool | suits_oven: Bool {
  bowl         | "bowl"        | "in"             | false           | false
  saucepan     | "saucepan"    | "in"             | true            | true
  frying_pan   | "frying pan"  | "in"             | true            | true
  baking_dish  | "baking dish" | "in"             | false           | true
  baking_tray  | "baking tray" | "on"             | false           | true
  cake_tin     | "cake tin"    | "in"             | false           | true
}

pub fn kind_choices() -> Text { Kind.all.map(kind => kind.noun).join(", ") }

// One bowl or pan. Its capacity is in ticks of a millilitre, and identical ones share a name.
pub data Vessel { name: Text, kind: Kind, capacity: Int }

const max_identical = 100

fn is_or_ends_with(name: Str, ending: Str) -> Bool { name == ending or name.ends_with(" {ending}") }

// Reads a volume such as "1.5 l", in ticks.
pub fn parse_volume(line: Line, words: [Str]) -> Int {
  (amount, used) = amounts.parse(words) catch e { fail line.mistake(e.message) }
  if amount.measure != :volume or used != words.size {
    fail line.mistake("expected a size such as 500 ml or 1.5 l")
  }

  amount.ticks
}

// Reads a line such as "2 large bowls, 3 l".
fn parse_line(line: Line) -> (Vessel, Int) {
  (what, some(size)) = line.text.cut(',')
    else fail line.mistake("expected cookware and its size, as in \"2 large bowls, 3 l\"")

  words = unicode.words(what)
  written_count = if words is [first, ..] and not measures.make_size(words[1..]) {
    first.to_int()
  } else {
    none
  }

  count = written_count else 1
  if not 1 <= count <= max_identical {
    fail line.mistake("a count has to be from 1 to {max_identical}")
  }

  name = english.singular(words[if written_count is none { 0 } else { 1 }..].join(" "))
  kind = Kind.all.first_where(kind => is_or_ends_with(name, kind.noun))
    else fail line.mistake("the name has to end with one of: {kind_choices()}")

  (Vessel { name, kind, capacity: parse_volume(line, unicode.words(size)) }, count)
}

pub fn parse(file: Str) -> List<Vessel> {
  var kitchen = List<Vessel>(), names = Map<Text, Text>()  // The names so far, by their keys.
  for line in source.lines(file) {
    (vessel, count) = parse_line(line)

    // Beside a large bowl, "the bowl" could mean either.
    key = english.key(vessel.name)
    for other_key, other in names {
      if is_or_ends_with(other_key, key) or is_or_ends_with(key, other_key) {
        fail line.mistake(
          "a cook couldn't tell \"the {vessel.name}\" from \"the {other}\": add a word, or give a count"
        )
      }
    }

    names[key] = vessel.name
    kitchen.grow_by(count, vessel)
  }

  kitchen
}

pub const home_kitchen: Str = embed "../examples/home.kitchen"
