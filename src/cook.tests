// A literal-minded cook, who follows a printed page and objects to anything that breaks a rule. It
// sees only the text, and shares no code with the program. It knows the random recipes' words.

// In 1200ths of a gram, a millilitre, a teaspoon, a pinch or an item, by name, size and kind of
// unit.
pub type Totals = Map<Text, Int>

// A verb with its time in seconds and its temperature, each of which is 0 if it isn't given.
pub data Setting { verb: Text, seconds: Int, celsius: Int }

// What a page turned out to say.
// `roundings` has "up" or "down" for each item that's marked as rounded.
// `stays_cold` says of each wait in the fridge, as it ends, whether the food is left there.
pub data Reading {
  listed: Totals,
  roundings: Map<Text, Text>,
  settings: Set<Setting>,
  stays_cold: List<Bool>,
}

// What one step made, or with a step of 0, an ingredient. `left` is the fraction that's still
// unused.
data Lot {
  step: Int,
  batch: Int,
  batches: Int,
  ingredients: Set<Text>,
  states: Set<Text>,  // Words such as "boiled" that are true of all of it.
  name: Text,
  is_seasoning: Bool,
  volume: F64,
  solids: F64,
  whole: Map<Text, F64> = Map(),  // How many it has of each item that's still whole.
  vessel: Text? = none,
  is_firm: Bool = false,  // It has been baked, and not wetted or broken up since.
  is_ready: Bool = true,
  removal: Text = "",
  is_kept_cold: Bool = false,
  left: F64 = 1.0,
}

type Cook {
  page: Str,
  whole_names: [Text],  // In the singular.
  capacities: Map<Text, F64> = Map(),
  sizes: Map<Text, List<Text>> = Map(),  // What follows a name on each of its lines in the list.
  lots: List<Lot> = [],
  dirty: Set<Text> = Set(),
  used: Totals = Map(),
  settings: Set<Setting> = Set(),
  oven: Text? = none,                // What it's heated to, such as "180°c".
  is_oven_turned_off: Bool = false,  // That's only done between two dishes.
  is_repeating: Bool = false,
  stays_cold: List<Bool> = [],
  left_out: Text? = none,  // Where food that's being kept cold has just been moved to.
}

const irregular_participles: List<(Text, Text)> = [
  ("chop", "chopped"),
  ("whip", "whipped"),
  ("rub", "rubbed"),
  ("fry", "fried"),
  ("beat", "beaten"),
]

// A verb that only puts things together says nothing about the state of the food.
fn participle(verb: Str) -> Text {
  if verb is "serve" | "add" | "mix" | "stir" | "toss" | "pour" | "spread" | "sprinkle" | "top"
      | "fold" {
    return ""
  }

  if irregular_participles.first_where(pair => pair.0 == verb) is some(pair) { return pair.1 }
  "{verb.trim_suffix("e")}ed"
}

fn is_on_worktop(verb: Str) -> Bool {
  verb is "chop" | "slice" | "dice" | "crush" | "grate" | "peel" | "measure" | "roll" | "shape"
    | "serve"
}

// What the cook has to be told when the time is up, if the food can't just be left where it is.
table removal(verb: Str) -> Str? {
  "simmer" or "poach" or "boil" => "off the heat"
  "bake" or "roast"             => "out of the oven"
  "chill" or "marinate"         => "out of the fridge"
  else                          => none
}

fn is_on_hob(verb: Str) -> Bool {
  removal(verb) == "off the heat" or verb is "fry" | "brown" | "toast" | "melt" | "heat"
}

fn suits(verb: Str, vessel: Str) -> Bool {
  if is_on_hob(verb) { return vessel.ends_with("pan") }

  // The random recipes never name ovenware for these.
  if verb is "blend" | "whisk" | "beat" | "whip" {
    return vessel.ends_with("bowl") or vessel.ends_with("pan")
  }

  removal(verb) != "out of the oven" or not vessel.ends_with("bowl")
}

fn loosens(verb: Str) -> Bool {
  verb is "add" | "mix" | "stir" | "toss" | "pour" | "drain" | "fold" | "whisk" | "beat" | "whip"
    | "mash" | "blend" | "rub" | "knead" | "layer" | "marinate" | "soak"
}

fn breaks_up(verb: Str, role: Str) -> Bool {
  if verb is "chop" | "slice" | "dice" | "crush" | "grate" | "melt" { return not is_target(role) }
  verb is "mix" | "stir" | "fold" | "whisk" | "beat" | "whip" | "mash" | "blend" | "knead" | "roll"
    | "shape"
}

fn is_whole_number(number: F64) -> Bool { (number - number.round()).abs() < 0.000001 }

fn is_target(role: Str) -> Bool { role is "into" | "onto" | "over" | "to" }

// The kind of unit, how many of the smallest it is, and the millilitres in one of those.
table unit_of(word: Str) -> (Str, Int, F64)? {
  "g" or "ml"          => ("metric", 1, 1.0)
  "kg" or "l"          => ("metric", 1000, 1.0)
  "tsp"                => ("spoons", 1, 5.0)
  "tbsp"               => ("spoons", 3, 5.0)
  "pinch" or "pinches" => ("pinches", 1, 0.25)
  else                 => none
}

fn number_in(word: Str) -> F64? {
  if word.cut('/') is (above, some(below)) {
    return (try above.to_float()) / (try below.to_float())
  }

  word.to_float()
}

// Reads "0.2 kg each)" as 200 and "g".
fn size_in(text: Str) -> (F64, Str) {
  words = text.trim_suffix(")").words().list()
  (_, factor, _) = unit_of(words[1]) else panic("not a size: {text}")
  number = number_in(words[0]) else panic("not a size: {text}")
  (number * F64(factor), if words[1].ends_with("g") { "g" } else { "ml" })
}

// Adds an amount such as "2 tbsp + 1 1/2 tsp oil" to the totals, and returns it as a lot.
pub fn weigh(text: Str, edit totals: Totals) -> Lot {
  var number = 0.0, amount = 0.0, kind = "items", each_ml = 0.0, name = List<Str>()
  (described, bracketed) = text.cut('(')
  for word in described.words() {
    if number_in(word) is some(value) {
      number += value
    } else if unit_of(word) is some((unit_kind, size, ml)) {
      amount += replace(edit number, 0.0) * F64(size)
      kind = unit_kind
      each_ml = ml
    } else if word != "+" and word != "of" {
      name.push(word)
    }
  }

  // Only a count makes a name plural. What's weighed has to be listed just as the steps call it.
  singular = name.map(word => word.trim_suffix("s"))
  var listed_as = (if kind == "items" { singular } else { name }).join(" ")
  if kind == "items" {
    amount = number
    each_ml = if singular.has("egg") { 55.0 } else { 150.0 }
  }

  if bracketed is some(size_text) {
    (size, unit) = size_in(size_text.trim())
    each_ml = size
    listed_as += " of {size} {unit}"
  }

  expect amount > 0.0 and (amount * 1200.0 - (amount * 1200.0).round()).abs() < 0.001
  totals.get_or_insert("{listed_as} in {kind}", 0) += (amount * 1200.0).round().to_int()
    else panic("too large")
  volume = amount * each_ml
  is_seasoning = kind == "spoons" or kind == "pinches"
  Lot {
    step: 0,
    batch: 1,
    batches: 1,
    ingredients: Set.of([singular.join(" ")]),
    states: Set(),
    name: "",
    is_seasoning,
    volume,
    solids: volume,
  }
}

// Splits an amount on the page into what it's of, and any size, which is "each" unless there's one.
fn item_and_size(text: Str) -> (Text, Text) {
  described = text.cut('(').0
  var alone = Totals()
  _ = weigh(described, edit alone)
  item = alone.keys()[0]
  size = text[described.size..].trim()
  if not size.is_empty() { expect size.ends_with(" each)") == (alone[item] != 1200) }
  (item, size)
}

// A step gives a size only if there's a choice, and otherwise means what the list says to buy.
fn Cook.fetch(edit self, text: Str) -> Lot {
  (item, size) = item_and_size(text)
  has_choice = @sizes[item].size > 1
  expect has_choice or size.is_empty()
  meant = if has_choice { text.text() } else { "{text}{@sizes[item][0]}" }
  var lot = weigh(meant, edit @used)
  if @whole_names.any(name => item == "{name} in items") {
    var alone = Totals()
    _ = weigh(meant, edit alone)
    for sort, amount in alone {
      expect amount % 1200 == 0
      lot.whole[sort] = F64(amount / 1200)
    }
  }

  lot
}

// Notes the time and temperature in an instruction, from either a recipe or a page, if it has them.
pub fn note_setting(instruction: Str, edit settings: Set<Setting>) {
  words = instruction.trim_prefix("gently ")
    .replace("°", " ")
    .words()
    .map(word => word.trim_suffix(",").lower_ascii())
  var setting = Setting { verb: words[0], seconds: 0, celsius: 0 }
  for at in 1..words.size {
    number = words[at - 1].to_int() else continue
    match words[at][..] {
      "s" | "second" | "seconds" => setting.seconds += number
      "min" | "minute" | "minutes" => setting.seconds += number * 60
      "h" | "hour" | "hours" => setting.seconds += number * 3600
      "c" => setting.celsius = number
      else => {}
    }
  }

  if setting.seconds > 0 or setting.celsius > 0 { settings.add(setting) }
}

fn Lot.answers_to(self, word: Str) -> Bool {
  if word == "mixture" or word == "and" { return @ingredients.size > 1 }
  @states.has(word)
    or @name.words().has(word)
    or @ingredients.any(name => name.words().has(word.trim_suffix("s")))
}

// Finds what a phrase such as "egg mixture (from step 3)" fits, which has to be just one mixture.
fn Cook.resolve(self, phrase: Str) -> List<Int> {
  (words, notes) = phrase.cut('(')
  steps = (notes else "").split_in(ascii_set(" ,;)")).filter_map(word => word.to_int())
  found = List.filled_by(@lots.size, index => index).filter(index => {
    lot = @lots[index]
    words.words().all(word => lot.answers_to(word)) and (steps.is_empty() or steps.has(lot.step))
  })

  expect not found.is_empty()
  expect Set.of(steps).size == steps.size
  expect steps.all(step => found.any(index => @lots[index].step == step))
  first = @lots[found[0]]
  expect found.all(
    index => @lots[index].batches == first.batches and @lots[index].ingredients == first.ingredients
  )
  expect Set.of(found.map(index => @lots[index].batch)).size == found.size
  found
}

const counting_words: List<Text> = [
  "", "", "two", "three", "four", "five", "six", "seven", "eight", "nine",
]

const fraction_words: List<Text> = [
  "", "", "half", "third", "quarter", "fifth", "sixth", "seventh", "eighth", "ninth", "tenth",
]

fn fraction_in(text: Str) -> F64 {
  var fraction = 1.0
  for word in text.words() {
    if number_in(word) is some(value) { fraction *= value }
    if counting_words.find_where(other => other == word) is some(count) { fraction *= F64(count) }
    if fraction_words.find_where(other => other == word.trim_suffix("s")) is some(size) {
      fraction /= F64(size)
    }
  }

  fraction
}

// Takes a share of a mixture, as in "another third of the batter", and returns it as a lot.
fn Cook.scoop(edit self, text: Str, batch: Int, batches: Int) -> Lot {
  (extent, some(phrase)) =
    " {text}".text().cut_last_text(" the ") else panic("not a mixture: {text}")
  found = @resolve(phrase)
  first = copy @lots[found[0]]
  is_own_batch =
    extent.is_blank() and found.size == 1 and first.batch == batch and first.batches == batches
  expect is_own_batch or found.size == first.batches

  // Nothing else has been tipped in with it.
  vessels = found.filter_map(index => @lots[index].vessel)
  for index, lot in @lots {
    if lot.vessel is some(vessel) and vessels.has(vessel) { expect found.has(index) }
  }

  var held = Map<Text, F64>()
  for index in found {
    for sort, count in @lots[index].whole { held.get_or_insert(sort, 0.0) += count }
  }

  number = extent.trim().trim_suffix(" of").to_int()
  if number is none {
    expect (extent.contains("rest") or extent.contains("another")) == (first.left < 1.0)
  }

  asked = if number is some(count) {
    F64(count) / held.values().sum()
  } else if extent.contains("rest") {
    first.left
  } else {
    fraction_in(extent)
  }

  // Only a step that's repeated can take the last of a mixture without calling it the rest.
  share = if @is_repeating and (asked - first.left).abs() < 0.000000001 {
    first.left
  } else {
    asked
  }

  expect 0.000001 < share <= first.left

  // The random recipes ask for shares of whole items only in steps that have no batches.
  takes_whole_ones = held.all((_, count) => is_whole_number(count * share))
  expect takes_whole_ones or batches == 1

  is_countable = takes_whole_ones
    and held.keys() is [sort]
    and " {phrase.cut('(').0.trim()}".text().ends_with(" {sort.cut(' ').0}s")
  expect (number is not none) == (is_countable and (share < first.left or @is_repeating))

  var taken = Lot { ..first, volume: 0.0, solids: 0.0, whole: Map() }
  if takes_whole_ones {
    for sort, count in held { taken.whole[sort] = count * share }
  }

  for index in found {
    edit lot = @lots[index]
    expect lot.is_ready
    lot.left -= share
    taken.volume += lot.volume * share
    taken.solids += lot.solids * share
  }

  taken
}

// Splits "2 eggs and the egg and milk mixture into 1 l milk" into its items, each with its role.
fn items_in(text: Str) -> List<(Text, Text)> {
  var items: List<(Text, Text)> = [("", "")]
  var role = ""
  var is_in_brackets = false
  var is_after_break = false
  for word in text.replace(", ", " and ").words() {
    if not is_in_brackets and (word is "and" | "in" | "with" or is_target(word)) {
      if word != "and" { role = word }
      is_after_break = true
      continue
    }

    starts_item = word[0].is_digit()
      or word is "the" | "all" | "half" | "a" | "an" | "another"
      or counting_words.has(word)
    if is_after_break and starts_item { items.push((role, "")) }
    is_after_break = false
    is_in_brackets = (is_in_brackets or word.starts_with("(")) and not word.ends_with(")")
    items[items.size - 1].1 += "{word} "
  }

  items
}

fn Cook.holding(self, vessel: Str) -> List<Lot> { @lots.filter(lot => lot.vessel == vessel) }

const ordinals: List<Text> = [
  "first", "second", "third", "fourth", "fifth", "sixth", "seventh", "eighth", "ninth",
]

fn Cook.expect_room(self, vessel: Str, volume: F64) {
  name = vessel.words().filter(word => not ordinals.has(word)).join(" ")
  expect volume <= @capacities[name] + 0.05
}

fn Cook.move(edit self, text: Str) {
  (phrase, some(route)) = text.cut_last_text(" from the ") else panic("not a move: {text}")
  (from, some(to)) = route.cut_text(" to ") else panic("not a move: {text}")
  found = @resolve(phrase)
  destination = to.strip_prefix("the ").map(name => name.text())
  expect not @holding(from).is_empty()

  // Steps are named to say what's being moved, so they're the ones that made what's there. A
  // "Repeat" step may have made other batches too.
  names_steps = phrase.contains("(from step")
  if names_steps {
    expect found.all(index => @holding(from).any(lot => lot.step == @lots[index].step))
  }

  if destination is some(vessel) {
    expect not (@holding(vessel).is_empty() and @dirty.has(vessel) and @lots[found[0]].batches == 1)
  }

  for index, edit lot in @lots {
    if lot.vessel == from or (destination is not none and lot.vessel == destination) {
      expect (found.has(index) or (names_steps and lot.vessel != from)) and lot.is_ready
      expect lot.is_firm or to != "a wire rack"
      if lot.is_kept_cold and lot.vessel == from { @left_out = to.cut(' ').1 }
      lot.vessel = destination
    }
  }

  vessel = destination else return
  @expect_room(vessel, @holding(vessel).sum(lot => lot.volume * lot.left))
  @dirty.add(vessel)
}

// Boiled eggs are boiled eggs until they're cooked some other way, and a soup isn't grated because
// cheese is grated over it.
fn states_after(verb: Str, role: Str, lot: Lot) -> Set<Text> {
  is_spared = is_target(role) and (is_on_worktop(verb) or verb is "melt" | "drain")
  if is_spared or participle(verb) == "" { return lot.states }
  latest = Set.of([participle(verb)])
  if is_on_hob(verb) or verb is "bake" | "roast" { latest } else { latest.union(lot.states) }
}

// What comes of putting the inputs together, each of which has its role.
fn combine(verb: Str, inputs: [(Text, Lot)]) -> Lot {
  principal = inputs.filter(input => is_target(input.0)) + inputs.filter(input => input.0 == "")
  is_seasoning = principal.all(input => input.1.is_seasoning)
  leading = principal.filter(input => is_seasoning or not input.1.is_seasoning)
  growth = if verb == "whip" { 2.0 } else { 1.0 }
  var lot = Lot {
    ..leading[0].1,
    is_seasoning,
    volume: inputs.sum(input => input.1.volume) * growth,
    solids: inputs.sum(input => if input.0 == "in" { 0.0 } else { input.1.solids }) * growth,
    is_firm: verb == "bake" or (inputs.any(input => input.1.is_firm) and not loosens(verb)),
    whole: Map(),
    is_kept_cold: false,
    left: 1.0,
  }

  for (role, input) in inputs {
    if breaks_up(verb, role) { continue }
    for sort, count in input.whole { lot.whole.get_or_insert(sort, 0.0) += count }
  }

  for input in inputs { lot.ingredients.add_all(input.1.ingredients) }
  states = leading.map(((role, input)) => states_after(verb, role, input))
  lot.states = states[0].filter(word => states.all(others => others.has(word)))
  if leading.size > 1 and not is_target(leading[0].0) { lot.name = "" }
  lot
}

// A sentence that doesn't say where is done where its target is, or else its main input. So there
// can only be one of those, and nothing made earlier that it's done "in", which is a place too.
fn implied_vessel(inputs: [(Text, Lot)]) -> Text {
  expect not inputs.any(((role, lot)) => role == "in" and lot.step > 0)
  has_target = inputs.any(input => is_target(input.0))
  hosts = inputs.filter(input => if has_target { is_target(input.0) } else { input.0 == "" })
  expect hosts.size == 1
  hosts[0].1.vessel else panic("there's nowhere to do it")
}

fn Cook.work(edit self, step: Int, sentence: Str) {
  (unlabelled, label) = sentence.cut_text(" (batch ")
  numbers = (label else "1 of 1").trim_suffix(")").words().filter_map(word => word.to_int())
  (unnamed, name) = unlabelled.cut_text(", to make the ")
  is_placed = unnamed.starts_with("in the ") or unnamed.starts_with("on the ")
  (place, rest) = if is_placed { unnamed[7..].cut_text(", ") } else { ("", some(unnamed)) }
  (verb, some(what)) =
    (rest else "").trim_prefix("gently ").cut(' ') else panic("not an instruction: {sentence}")
  note_setting("{verb} {what}", edit @settings)
  foods = what.trim_prefix("out ").cut_text(" at ").0.cut_text(" for ").0.cut_text(" until ").0

  var inputs = List<(Text, Lot)>()
  for (role, item) in items_in(foods) {
    text = item.replace("reserve the rest", "")
    inputs.push(
      (
        role,
        if text.words().has("the") { @scoop(text, numbers[0], numbers[1]) } else { @fetch(text) },
      )
    )
  }

  vacated = @lots.filter_map(lot => if lot.left == 0.0 { lot.vessel } else { none })
  @lots.retain(lot => lot.left != 0.0)
  var lot = Lot {
    ..combine(verb, inputs),
    step,
    batch: numbers[0],
    batches: numbers[1],
    vessel: none,
  }

  if name is some(given) { lot.name = given }

  // What's grated over a pan of soup ends up in the pan.
  lands_in_vessel = inputs.any(input => is_target(input.0) and input.1.vessel is not none)
  if is_placed or not is_on_worktop(verb) or (lands_in_vessel and verb != "serve") {
    vessel = if is_placed { place.text() } else { implied_vessel(inputs) }
    expect suits(verb, vessel)
    expect @holding(vessel).is_empty()
    expect not @dirty.has(vessel) or vacated.has(vessel) or lot.batch > 1
    @expect_room(vessel, lot.volume)
    @dirty.add(vessel)
    lot.vessel = vessel
  }

  if verb == "drain" {
    lot.volume = inputs.sum(((role, input)) => match role[..] {
      "" => input.solids
      "in" => 0.0
      else => input.volume
    })
  }

  if removal(verb) == "out of the oven" {
    expect @oven is some(heat) and what.contains(" at {heat} ")
  }

  lot.removal = removal(verb) else ""
  lot.is_ready =
    removal(verb) is none and not @page.contains("Wait until the time in step {step} is")
  if verb == "serve" { expect @lots.is_empty() } else { @lots.push(lot) }
}

fn Cook.set_oven(edit self, heat: Str?) {
  expect @lots.all(lot => lot.is_ready or lot.removal != "out of the oven")
  @oven = heat
  @is_oven_turned_off = heat is none
}

// Reads "3 for batches 3 to 9", and does all of step 3 again for each of those.
fn Cook.repeat(edit self, step: Int, text: Str) {
  [original, first, last] =
    text.words().filter_map(word => word.to_int()) else panic("not a repeat: {text}")
  expect text
    == "{step - 1} for batches {first} {if last == first + 1 { "and" } else { "to" }} {last}"
  expect first < last
  line = @page.lines().filter_map(line => line.strip_prefix("{original}. "))[0].text()
  expect line.contains("(batch {first - 1} of ")

  @is_repeating = true
  for batch in first..=last {
    @follow_step(step, line.replace("(batch {first - 1} of ", "(batch {batch} of "))
  }

  @is_repeating = false
}

// Gives "the batch before" its step. Only a step that's repeated says that, of what was made last.
fn Cook.with_batch_before(self, step: Int, text: Str) -> Text {
  if not text.contains("(from the batch before)") { return text }
  expect @is_repeating or @page.contains("Repeat step {step} for")
  text.replace("the batch before", "step {@lots[@lots.size - 1].step}")
}

const until_needed = " in the fridge until it's needed"

// Ends the wait that `text` describes, as in "saucepan off the heat".
fn Cook.end_wait(edit self, step: Int, sentence: Str, text: Str, is_kept_cold: Bool) {
  edit lot = @lots.first_where(
    lot => lot.vessel is some(vessel) and text == "{vessel} {lot.removal}" and not lot.is_ready
  ) else panic("nothing is waiting: {sentence}")
  expect sentence.starts_with(
    if lot.step == step { "then " } else { "when the time in step {lot.step} is up" }
  )
  lot.is_ready = true
  lot.is_kept_cold = is_kept_cold
  if lot.removal == "out of the fridge" { @stays_cold.push(is_kept_cold) }
}

fn Cook.follow(edit self, step: Int, written: Str) {
  if @left_out.take() is some(place) {
    expect written == "Keep the {place}{until_needed}"
    return
  }

  lower = written.lower_ascii()
  has_timing = ["meanwhile", "about", "when", "once"].any(word => lower.starts_with(word))
  sentence = if has_timing { lower.cut_text(", ").1 else "" } else { lower.trim_prefix("then ") }
  if sentence.strip_prefix("wash the ") is some(vessel) {
    expect @holding(vessel).is_empty() and @dirty.swap_remove(vessel)
  } else if sentence.strip_prefix("move the ") is some(text) {
    @move(@with_batch_before(step, text))
  } else if sentence.strip_prefix("take the ") is some(text) {
    @end_wait(step, lower, text, is_kept_cold: false)
  } else if sentence.strip_prefix("keep the ")?.strip_suffix(until_needed) is some(vessel) {
    @end_wait(step, lower, "{vessel} out of the fridge", is_kept_cold: true)
  } else if sentence.strip_prefix("wait until the time in step ") is some(text) {
    edit lot = @lots.first_where(lot => lot.step == text.cut(' ').0.to_int())
      else panic("nothing is waiting: {written}")
    lot.is_ready = true
  } else if sentence.strip_prefix("heat the oven to ") is some(heat) {
    @set_oven(heat)
  } else if sentence == "turn the oven off" {
    ending = "Turn the oven off.\n{step + 1}. "
    expect @page.contains("out of the oven. {ending}")
      or (@page.contains("out of the oven.\n{step}. Repeat ") and @page.contains(ending))
    @set_oven(none)
  } else if sentence.strip_prefix("repeat step ") is some(text) {
    @repeat(step, text)
  } else {
    @work(step, sentence)
  }
}

fn Cook.follow_step(edit self, step: Int, text: Str) {
  for sentence in text.trim_suffix(".").split_text(". ") { @follow(step, sentence) }
}

// Follows the whole page.
pub fn follow_page(page: Str, whole_names: List<Text> = []) -> Reading {
  var cook = Cook { page, whole_names }, listed = Totals(), section = "", step = 0
  var roundings = Map<Text, Text>()
  for line in page.lines()[2..] {
    if line.strip_prefix("- ") is some(item) {
      if section == "Ingredients" {
        (unmarked, rounding) = item.cut_text(", rounded ")
        amount = unmarked.trim_suffix(", divided")
        _ = weigh(amount, edit listed)
        if rounding is some(way) { roundings[listed.keys()[listed.size - 1]] = way }
        (name, size) = item_and_size(amount)
        cook.sizes.get_or_insert(name, []).push(size)
        expect listed.size == cook.sizes.values().sum(sizes => sizes.size)  // No line is repeated.
      }

      if section == "Equipment" and item.cut_text(" (") is (name, some(size)) {
        var unused = Totals()
        single = if name[0].is_digit() {
          name[2..].trim_suffix("es").trim_suffix("s")
        } else {
          name
        }

        cook.capacities[single] = weigh(size.trim_suffix(")"), edit unused).volume
      }
    } else if line.strip_prefix("{step + 1}. ") is some(text) {
      step += 1
      cook.follow_step(step, text)
    } else if not line.is_empty() {
      expect line is "Ingredients" | "Equipment" or line.starts_with("Method")
      expect cook.lots.is_empty() and not cook.is_oven_turned_off
      section = line
      cook.oven = none
      cook.dirty.clear()
    }
  }

  expect cook.lots.is_empty() and not cook.is_oven_turned_off
  expect cook.used == listed
  Reading { listed, roundings, settings: cook.settings, stays_cold: cook.stays_cold }
}

test "the cook does a repeated step once for each batch" {
  page = """
    Eggs
    Serves 5. Takes about 20 minutes.

    Ingredients
    - 5 eggs
    - 25 g butter, divided

    Equipment
    - bowl (1 l)
    - frying pan (1 l)

    Method
    1. In the bowl, whisk 5 eggs.
    2. In the frying pan, fry a fifth of the whisked eggs in 5 g butter for 3 minutes (batch 1 of 5).
    3. Move the fried eggs (from the batch before) from the frying pan to a serving dish. In the frying pan, fry another fifth of the whisked eggs in 5 g butter for 3 minutes (batch 2 of 5).
    4. Repeat step 3 for batches 3 to 5.
    5. Serve all the fried eggs (from steps 2, 3 and 4).
    """
  expect follow_page(page).listed["butter in metric"] == 25 * 1200
}
