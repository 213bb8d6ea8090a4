// A slow model of "Repeat", which cuts down the text of a full method, and renumbers it.
import ./cookware { Vessel }
import ./equipment { Equipment }
import ./jobs { Job }
import ./method
import ./plan { Plan }
import ./shelf { Placement }
import ./shopping
import ./step_facts

// A step of the full method, without its number. It has a job if it does one of several batches.
data Line { text: Text, job: Job?, placement: Placement? }

fn full_method(rounds: [Plan], kitchen: [Vessel]) -> List<Line> {
  used = rounds.flat_map(round => round.work.jobs).flat_map(job => job.inputs).filter_map(input => {
    if input.part is :ingredient(ingredient) { some(ingredient) } else { none }
  })

  sized = shopping.keys_in_several_sizes(shopping.list(used))
  var lines = List<Line>()
  for round in rounds {
    var batches = round.steps.filter_map(step => {
      :cook(index, placement) = step.action else return none
      if round.work.jobs[index].batches > 1 { (round.work.jobs[index], placement) } else { none }
    })

    facts = step_facts.by_job(round.work, round.steps)
    written = method.write(round, Equipment(kitchen, rounds), facts, Map(), lines.size + 1)
    for numbered in written.prose.text(sized).trim_start().lines() {
      text = numbered.trim_prefix("{lines.size + 1}. ")
      batch = if text.contains("(batch ") { some(batches.remove(0)) } else { none }
      lines.push(Line { text, job: batch?.0, placement: batch?.1 })
    }
  }

  lines
}

fn can_be_in_streak(lines: [Line], at: Int) -> Bool {
  not lines[at].text.contains("reserve")
    and not lines[at + 1..].any(later => later.text.contains("the time in step {at + 1} is"))
}

// Whether a step says to keep what it moves in the fridge, and what it chills.
fn Line.keeps(self) -> (Bool, Bool) { (@text.contains("Keep the"), @text.contains("keep the")) }

// Whether the lines from `start` to `end` are successive batches, and alike after the first.
fn is_streak(lines: [Line], start: Int, end: Int) -> Bool {
  first = lines[start].job else return false
  for at in start..end {
    job = lines[at].job else return false
    is_next = (job.run, job.line, job.instruction) == (first.run, first.line, first.instruction)
      and job.batch == first.batch + at - start
      and lines[at].placement?.vessel == lines[start].placement?.vessel
    is_alike = at == start
      or (job.inputs == lines[start + 1].job?.inputs
        and lines[at].placement == lines[start + 1].placement
        and lines[at].keeps() == lines[start + 1].keeps())
    if not (is_next and is_alike and can_be_in_streak(lines, at)) { return false }
  }

  true
}

// Rewrites each "step 3" or "steps 3, 4 and 5". `numbers` has the new number of each old step.
fn renumbered(text: Str, numbers: [Int]) -> Text {
  parts = text.split_text(" step").list()
  var result = parts[0].text()
  for part in parts[1..] {
    size = part.find_in(ascii_set(");i")) else panic("the mention doesn't end: {text}")
    mention = part[..size].trim_end()
    var steps = mention.split_in(ascii_set(" ,"))
      .filter_map(word => word.to_int())
      .map(number => "{numbers[number - 1]}")
    steps.dedup()
    last = steps.pop() else panic("no step is mentioned: {text}")
    result += if steps.is_empty() { " step {last}" } else { " steps {steps.join(", ")} and {last}" }
    result += part[mention.size..]
  }

  result
}

// The numbered steps that a page should have.
pub fn cut_down(rounds: [Plan], kitchen: [Vessel]) -> List<Text> {
  lines = full_method(rounds, kitchen)
  var kept = List<Text>(), numbers = List<Int>()
  while numbers.size < lines.size {
    start = numbers.size
    var end = start + 1
    while end < lines.size and is_streak(lines, start, end + 1) { end += 1 }

    for line in lines[start..start + if end - start >= 4 { 2 } else { 1 }] {
      kept.push("{kept.size + 1}. {renumbered(line.text, numbers)}")
      numbers.push(kept.size)
    }

    if end - start < 4 { continue }
    kept[kept.size - 1] = kept[kept.size - 1].replace(
      "(from step {kept.size - 1}) from the",
      "(from the batch before) from the",
    )
    batches = lines[start + 2..end].filter_map(line => line.job).map(job => job.batch + 1)
    span = "{batches[0]} {if batches.size == 2 { "and" } else { "to" }} {batches[batches.size - 1]}"
    oven = if lines[end - 1].text.ends_with("oven off.") { " Turn the oven off." } else { "" }
    kept.push("{kept.size + 1}. Repeat step {kept.size} for batches {span}.{oven}")
    numbers.grow_to(end, kept.size)
  }

  kept
}
