// Exact amounts. Each is a whole number of ticks, so sums and splits lose nothing.

// A gram, a millilitre, a teaspoon, a pinch or an item is this many ticks. That makes halves,
// thirds, eighths and hundredths exact.
pub const one = 1200

// The most that a recipe may write, in those units. It keeps the arithmetic inside an Int.
const max_written = 100_000

pub type Servings = Int where 1 <= it <= 1000
pub type Measure = mass | volume | spoons | pinches | count

// A weight or a volume is printed to two decimal places, so a finer one would be printed wrongly.
pub data Amount { measure: Measure, ticks: Int }
  where ticks > 0 and (measure is not :mass | :volume or ticks % (one / 100) == 0)

table Unit | measure: Measure | size: Int {
  g        | :mass            | 1
  kg       | :mass            | 1000
  ml       | :volume          | 1
  l        | :volume          | 1000
  tsp      | :spoons          | 1
  tbsp     | :spoons          | 3
  pinch    | :pinches         | 1
  pinches  | :pinches         | 1
}

pub table BadNumber | message: Str {
  unreadable        | "expected a number such as 2, 0.5, 3/4 or 1 1/2"
  zero              | "a number has to be more than 0"
  too_large         | "that number is too large"
  too_fine          | "that fraction is too fine to measure"
}

// A number as it was written, and how many words that took.
pub data Number { numerator: i128, denominator: i128, word_count: Int }

fn parse_digits(text: Str) -> i128 {
  if text.is_empty() or not text.bytes.all(byte => byte.is_digit()) { fail BadNumber.unreadable }
  if text.size > 9 { fail BadNumber.too_large }
  i128(text.to_int() else panic("nine digits fit in an Int"))
}

fn parse_word(word: Str) -> Number {
  if word.cut('/') is (above, some(below)) {
    denominator = parse_digits(below)
    if denominator == 0 { fail BadNumber.unreadable }
    return Number { numerator: parse_digits(above), denominator, word_count: 1 }
  }

  (whole, some(places)) = word.cut('.')
    else return Number { numerator: parse_digits(word), denominator: 1, word_count: 1 }

  fraction = parse_digits(places)
  denominator = i128(10.pow(places.size))
  Number { numerator: parse_digits(whole) * denominator + fraction, denominator, word_count: 1 }
}

// Reads the number that the words begin with.
pub fn parse_number(words: [Str]) -> Number {
  first = parse_word(words.first() else fail BadNumber.unreadable)
  if first.denominator == 1
      and words.get(1) is some(next)
      and next.has('/')
      and next[0].is_digit() {
    part = parse_word(next)
    return Number {
      ..part,
      numerator: first.numerator * part.denominator + part.numerator,
      word_count: 2,
    }
  }

  first
}

// Returns the number times `factor`, which has to come to a whole number from 1 to `most`.
pub fn Number.times(self, factor: Int, most: Int) -> Int {
  product = @numerator * factor
  if product == 0 { fail BadNumber.zero }
  if product > @denominator * most { fail BadNumber.too_large }
  if product % @denominator != 0 { fail BadNumber.too_fine }
  Int(product / @denominator)
}

// Reads the amount that the words begin with, and says how many words it took. An amount with no
// unit counts items.
pub fn parse(words: [Str]) -> (Amount, Int) {
  number = parse_number(words)
  if words.get(number.word_count) is some(word) and Unit.from_name(word) is some(unit) {
    ticks = number.times(unit.size * one, max_written * one)
    if unit.measure is :mass | :volume and ticks % (one / 100) != 0 { fail BadNumber.too_fine }
    return (Amount { measure: unit.measure, ticks }, number.word_count + 1)
  }

  (Amount { measure: :count, ticks: number.times(one, max_written * one) }, number.word_count)
}

// A number to print, in 1200ths of its unit. A count has no unit.
data Term { number: Int, unit: Unit? }

fn metric_term(ticks: Int, small: Unit, large: Unit) -> Term {
  is_large = ticks >= 1000 * one and ticks % (10 * one) == 0
  if is_large {
    Term { number: ticks / 1000, unit: large }
  } else {
    Term { number: ticks, unit: small }
  }
}

fn spoon_terms(ticks: Int) -> List<Term> {
  tablespoon = Unit.tbsp.size * one
  if ticks >= tablespoon and ticks % (tablespoon / 2) == 0 {
    [Term { number: ticks / Unit.tbsp.size, unit: :tbsp }]
  } else if ticks < 2 * tablespoon {
    [Term { number: ticks, unit: :tsp }]
  } else {
    [
      Term { number: ticks / tablespoon * one, unit: :tbsp },
      Term { number: ticks % tablespoon, unit: :tsp },
    ]
  }
}

// Chooses the units to print an amount in.
fn Amount.terms(self) -> List<Term> {
  // They come to exactly the amount. Rounding here would stop the printed steps from adding up to
  // the printed list.
  claim result.sum(term => term.number * (term.unit?.size else 1)) == @ticks
  claim every term in result {
    term.number > 0 and (term.unit?.measure else :count) == @measure
  }

  // Two decimal places are enough.
  claim every term in result {
    @measure is not :mass | :volume or term.number % (one / 100) == 0
  }

  match @measure {
    :mass => [metric_term(@ticks, :g, :kg)]
    :volume => [metric_term(@ticks, :ml, :l)]
    :spoons => spoon_terms(@ticks)
    :pinches => [Term { number: @ticks, unit: if @ticks > one { :pinches } else { :pinch } }]
    :count => [Term { number: @ticks, unit: none }]
  }
}

fn fraction_text(number: Int) -> Text {
  whole = number / one
  part = number % one
  if part == 0 { return "{whole}" }
  common = part.gcd(one)
  fraction = "{part / common}/{one / common}"
  if whole == 0 { fraction } else { "{whole} {fraction}" }
}

fn decimal_text(number: Int) -> Text {
  hundredths = number / (one / 100)
  if hundredths % 100 == 0 { return "{hundredths / 100}" }
  "{hundredths / 100}.{(hundredths % 100).zero_pad(2).trim_suffix("0")}"
}

fn Term.text(self) -> Text {
  unit = @unit else return fraction_text(@number)
  is_metric = unit.measure is :mass | :volume
  "{if is_metric { decimal_text(@number) } else { fraction_text(@number) }} {unit.name}"
}

pub fn Amount.text(self) -> Text { @terms().map(term => term.text()).join(" + ") }

// The smallest difference worth measuring in an amount of about this size.
fn grain(measure: Measure, ticks: Int) -> Int {
  claim result > 0

  units = ticks / one
  match measure {
    :mass | :volume if units >= 200 => 5 * one
    :mass | :volume if units >= 10 => one
    :mass | :volume => if units >= 1 { one / 10 } else { one / 100 }
    :spoons => if units >= 6 { one / 2 } else if units >= 1 { one / 4 } else { one / 8 }
    :count => if units >= 6 { one } else if units >= 2 { one / 2 } else { one / 4 }
    :pinches => one
  }
}

// The finest that a rounded amount is given to: a hundredth of a gram or a millilitre, an eighth of
// a teaspoon, a quarter of an item or a whole pinch.
pub spec fn finest(measure: Measure) -> Int {
  match measure {
    :mass | :volume => one / 100
    :spoons => one / 8
    :count => one / 4
    :pinches => one
  }
}

// Whether `rounded` will do for an amount that was written for `from` servings, when `to` are made.
// It's out by no more than a twentieth of a weight or a volume, or an eighth of a count or of
// spoonfuls, or else it's as near as the finest measure allows without being zero.
pub spec fn is_fair_rounding(written: Amount, from: Int, to: Int, rounded: Amount) -> Bool {
  // These are all multiplied by `from`, so that nothing is divided.
  exact = written.ticks * to
  error = max(rounded.ticks * from - exact, exact - rounded.ticks * from)
  least = finest(written.measure) * from
  is_near = match written.measure {
    :mass | :volume => 20 * error <= exact
    :spoons | :count => 8 * error <= exact
    :pinches => false
  }

  rounded.measure == written.measure
    and (is_near or 2 * error <= least or (exact < least and rounded.ticks * from == least))
}

// Scales an amount that was written for `from` servings, and rounds it to what a cook can measure.
pub fn Amount.scaled(self, from: Servings, to: Servings) -> Amount {
  claim result.measure == @measure

  // A recipe that's made as written, doubled or tripled isn't rounded at all.
  claim if to % from == 0 { result.ticks * from == @ticks * to }

  // Otherwise it's close, and is an amount that can be measured.
  claim is_fair_rounding(self, from, to, result)
  claim if to % from != 0 { result.ticks % finest(@measure) == 0 }

  if to % from == 0 { return Amount { ..self, ticks: @ticks * (to / from) } }
  step = grain(@measure, @ticks * to / from)
  nearest = (2 * @ticks * to + step * from) / (2 * step * from)
  Amount { ..self, ticks: max(nearest, 1) * step }  // No ingredient is rounded away.
}

// Whether `rounded` is the whole number nearest to the exactly scaled amount, with halves going up,
// or else is 1 where that would be 0.
pub spec fn is_nearest_whole(written: Amount, from: Int, to: Int, rounded: Amount) -> Bool {
  excess = rounded.ticks * from - written.ticks * to  // Multiplied by `from`, as above.
  rounded.measure == written.measure
    and rounded.ticks % one == 0
    and -one * from < 2 * excess
    and (2 * excess <= one * from or rounded.ticks == one)
}

// Scales a count of things that can't be cut up.
pub fn Amount.scaled_whole(self, from: Servings, to: Servings) -> Amount {
  claim is_nearest_whole(self, from, to, result)
  claim if to % from == 0 and @ticks % one == 0 { result.ticks == @ticks * (to / from) }

  nearest = (2 * @ticks * to + one * from) / (2 * one * from)
  Amount { ..self, ticks: max(nearest, 1) * one }
}

// A batch that gets this many grains isn't spoiled by getting one more than another batch does.
const fair_grains = 4

// Nobody weighs out 4.8 g of butter for one pancake and 4.7 g for the next.
pub fn batch_grain(measure: Measure, ticks: Int) -> Int {
  claim result > 0

  usual = grain(measure, ticks)
  allows_halves = measure is :mass | :volume and ticks >= fair_grains * one / 2
  if allows_halves { max(usual, one / 2) } else { usual }
}

// Divides an amount among batches, with any extra going to the first ones. Returns none if it's too
// small to be measured out fairly for each.
pub fn Amount.split(self, batches: Int) -> List<Amount>? {
  require batches > 0
  claim if batches == 1 { result is not none }
  claim if result is some(parts) {
    parts.size == batches and parts.sum(part => part.ticks) == @ticks
  }

  claim if result is some(parts) {
    every part in parts { part.measure == @measure }
  }

  // No batch gets over a quarter more than another.
  claim if result is some(parts) {
    every a in parts, b in parts { 4 * a.ticks <= 5 * b.ticks }
  }

  if batches == 1 { return [self] }
  @split_in_grains(batches, batch_grain(@measure, @ticks / batches).gcd(@ticks))
}

// The same, in grains of `step` ticks.
pub fn Amount.split_in_grains(self, batches: Int, step: Int) -> List<Amount>? {
  require batches > 0 and step > 0 and @ticks % step == 0
  claim if result is some(parts) {
    parts.size == batches and parts.sum(part => part.ticks) == @ticks
  }

  claim if result is some(parts) {
    every part in parts {
      part.measure == @measure and parts[batches - 1].ticks <= part.ticks <= parts[0].ticks
    }
  }

  claim if result is some(parts) { 4 * parts[0].ticks <= 5 * parts[batches - 1].ticks }

  grains = @ticks / step
  each_gets = grains / batches
  extra = grains % batches
  if extra > 0 and each_gets < fair_grains { return none }

  var parts = List<Amount>()
  for batch in 0..batches {
    invariant parts.sum(part => part.ticks) == (each_gets * batch + min(batch, extra)) * step

    parts.push(Amount { ..self, ticks: (each_gets + if batch < extra { 1 } else { 0 }) * step })
  }

  parts
}
