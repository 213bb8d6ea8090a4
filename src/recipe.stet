// A recipe, and the outline that an editor writes it as.
import unicode
import ./amounts { Servings }
import ./ingredients { Ingredient }
import ./instruction { Instruction }
import ./source { Line, Mistake }

// How an input takes part in an operation. A target is what the others are put into or onto, and an
// accessory, such as the oil for frying, doesn't give the result its name.
pub table Role | word: Str | is_target: Bool | is_accessory: Bool {
  main         | ""        | false           | false
  into         | "into"    | true            | false
  onto         | "onto"    | true            | false
  over         | "over"    | true            | false
  to           | "to"      | true            | false
  medium       | "in"      | false           | true
  extra        | "with"    | false           | true
}

// A share is in ticks, so `amounts.one` is all of the result.
pub type Source = ingredient(Ingredient) | result(operation: Int, share: Int)
pub data Input { role: Role, source: Source }
pub data Operation { line: Int, instruction: Instruction, inputs: List<Input> }

// Each operation comes after those whose results it uses, and the last one serves the dish.
pub data Recipe { title: Text, servings: Servings, operations: List<Operation> }

// A tree at the top level, whose result later trees refer to by name.
data Component { operation: Int, taken: Int = 0, is_rest_taken: Bool = false }

// A name in the "whole:" line.
data WholeName { written: Text, is_counted: Bool = false }

type Parser {
  whole_names: Map<Text, WholeName>,  // By key.
  operations: List<Operation> = [],
  components: Map<Text, Component> = Map(),
}

// Stands for "the rest of" until all the other shares are known.
const unknown_share = 0

// Splits lines into groups, each of which is a line and those that are indented under it.
fn branches(lines: [Line]) -> List<[Line]> {
  var found = List<[Line]>(), start = 0
  for index, line in lines {
    if index == 0 or line.indent > lines[0].indent { continue }
    if line.indent < lines[0].indent {
      fail line.mistake("this line's indentation matches no line above it")
    }

    found.push(lines[start..index])
    start = index
  }

  if start < lines.size { found.push(lines[start..]) }
  found
}

// Reads "the sauce", "2/3 of the sauce", "half of the sauce" or "the rest of the sauce". Returns
// none if the words aren't one of those.
fn Parser.reference(edit self, line: Line, words: [Str]) -> Source? {
  (share, name_at) = match words {
    ["the", "rest", "of", "the", ..] => (unknown_share, 4)
    ["the", ..] => (amounts.one, 1)
    ["half", "of", "the", ..] => (amounts.one / 2, 3)
    [number, "of", "the", ..] if number[0].is_digit() => {
      ticks = amounts.parse_number([number]).times(amounts.one, amounts.one) catch e {
        fail line.mistake(e.message)
      }

      (ticks, 3)
    }
    else => return none
  }

  name = words[name_at..].join(" ")
  edit component = @components.get(name)
    else fail line.mistake("nothing above is made at the top level \"as {name}\"")

  is_second_rest = share == unknown_share and component.is_rest_taken
  component.taken += share
  if share == unknown_share { component.is_rest_taken = true }
  most = if component.is_rest_taken { amounts.one - 1 } else { amounts.one }
  if is_second_rest or component.taken > most {
    fail line.mistake("there isn't enough of the {name} left for this")
  }

  :result(component.operation, share)
}

fn Parser.ingredient(edit self, line: Line, text: Str) -> Ingredient {
  ingredient = ingredients.parse(line, text)
  if ingredient.amount.measure != :count { return ingredient }
  edit name = @whole_names.get(ingredient.key) else return ingredient
  name.is_counted = true
  if ingredient.amount.ticks % amounts.one != 0 {
    fail line.mistake("\"{name.written}\" is listed as whole, so give a whole number")
  }

  Ingredient { ..ingredient, is_whole: true }
}

fn Parser.input(edit self, line: Line, text: Str, below: [Line]) -> Input {
  (word, after) = text.cut(' ')
  role = Role.all.first_where(role => role.word == word) else :main
  described = if role == :main { text } else { (after else "").trim() }
  reference = @reference(line, unicode.words(described))
  if reference is none and not (described.get(0) is some(byte) and byte.is_digit()) {
    return Input { role, source: :result(@operation(line, described, below), amounts.one) }
  }

  if below.first() is some(child) { fail child.mistake("only an operation has lines under it") }
  Input { role, source: reference else :ingredient(@ingredient(line, described)) }
}

// Reads an operation whose inputs are after its colon or on the lines below, and returns its index.
fn Parser.operation(edit self, line: Line, text: Str, below: [Line]) -> Int {
  max_depth 500

  (head, inline_input) = text.cut(':')
  parsed = instruction.parse(line, unicode.words(head))
  var inputs = List<Input>()
  if inline_input is some(input) {
    if not below.is_empty() {
      fail line.mistake("put the inputs after a colon or on the lines below, but not both")
    }

    inputs.push(@input(line, input.trim(), []))
  }

  for branch in branches(below) { inputs.push(@input(branch[0], branch[0].text, branch[1..])) }
  if not inputs.any(input => input.role == :main) {
    fail line.mistake("there's nothing to {parsed.verb.name}")
  }

  @operations.push(Operation { line: line.number, instruction: parsed, inputs })
  @operations.size - 1
}

fn Parser.add_component(edit self, line: Line, operation: Int) {
  name = @operations[operation].instruction.name
    else fail line.mistake("only the last tree is the dish, so name this one, as in \"as sauce\"")

  if @components.has(name) {
    fail line.mistake("there's already something called the {name}")
  }

  @components[name] = Component { operation }
}

// Checks that each component is all used, and works out how much "the rest" of it is.
fn Parser.settle_shares(edit self) {
  var rests = Map<Int, Int>()
  for name, component in @components {
    rests[component.operation] = amounts.one - component.taken
    if component.taken < amounts.one and not component.is_rest_taken {
      fail Mistake {
        line: @operations[component.operation].line,
        message: "not all of the {name} is used: use \"the rest of the {name}\" somewhere",
      }
    }
  }

  for edit operation in @operations {
    for edit input in operation.inputs {
      if input.source is :result(made_by, share) and share == unknown_share {
        input.source = :result(made_by, rests[made_by])
      }
    }
  }
}

// Adds the serving of the dish, unless the editor wrote it.
fn Parser.end_by_serving(edit self) {
  last = @operations.size - 1
  if @operations[..last].first_where(operation => operation.instruction.verb == :serve)
      is some(early) {
    fail Mistake { line: early.line, message: "only the finished dish can be served" }
  }

  if @operations[last].instruction.verb == :serve { return }
  dish = Input { role: :main, source: :result(last, amounts.one) }
  @operations.push(Operation {
    line: @operations[last].line,
    instruction: Instruction { verb: :serve },
    inputs: [dish],
  })
}

fn parse_heading(lines: [Line], index: Int, label: Str, example: Str) -> Str {
  line = lines.get(index)
  if line?.text.strip_prefix(label) is some(value) and not value.is_blank() { return value.trim() }
  number = line?.number else lines.last()?.number else 1
  fail Mistake { line: number, message: "expected a line such as \"{label} {example}\"" }
}

// Reads a line such as "whole: chicken, egg yolks". There are no names if it's any other line.
fn parse_whole_names(line: Line) -> Map<Text, WholeName> {
  var names = Map<Text, WholeName>()
  listed = line.text.strip_prefix("whole:") else return names
  for name in listed.split(',') {
    key = ingredients.counted_key(name)
    if key.is_empty() { fail line.mistake("a name is missing") }
    names[key] = WholeName { written: name.trim() }
  }

  names
}

pub fn parse(file: Str) -> Recipe {
  lines = source.lines(file)
  title = parse_heading(lines, 0, "title:", "Tomato soup")
  servings = Servings.of(parse_heading(lines, 1, "serves:", "4").to_int() else 0)
    else fail lines[1].mistake("a recipe serves a whole number from 1 to 1000")

  whole_names = if lines.get(2) is some(line) { parse_whole_names(line) } else { Map() }
  trees = branches(lines[if whole_names.is_empty() { 2 } else { 3 }..])
  if trees.is_empty() { fail lines[1].mistake("the recipe has no operations") }

  var parser = Parser { whole_names }
  for index, tree in trees {
    operation = parser.operation(tree[0], tree[0].text, tree[1..]) catch TooDeep {} {
      fail tree[0].mistake("this is nested too deeply")
    }

    if index < trees.size - 1 { parser.add_component(tree[0], operation) }
  }

  for _, name in parser.whole_names {
    if not name.is_counted {
      fail lines[2].mistake("\"{name.written}\" isn't counted anywhere in the recipe")
    }
  }

  parser.settle_shares()
  parser.end_by_serving()
  Recipe { title, servings, operations: take parser.operations }
}
