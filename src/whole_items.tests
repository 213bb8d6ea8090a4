import ./expansion
import ./samples { for_two, home }

// The jobs are to marinate, to fry three times, and to serve.
fn seven_steaks() -> Work {
  body = "whole: steak\nfry for 6 min: marinate for 1 h: 7 steaks (400 g each)"
  work = expansion.expand(for_two(body), home(), 2)
  expect check(work)
  work
}

fn in_thirds(take work: Work) -> Work {
  for edit job in work.jobs[1..4] {
    job.inputs[0].part = :mixture(0, Share { numerator: 1, denominator: 3 })
  }

  work
}

test "a third of seven steaks is caught" { expect not check(in_thirds(seven_steaks())) }

test "it's caught even if the plan has lost count of the steaks" {
  var work = in_thirds(seven_steaks())
  for edit mixture in work.mixtures { mixture.whole_items.clear() }
  expect not check(work)

  work.jobs[0].instruction.verb = :mash
  expect check(work)
}

test "a recipe may itself ask for half of a chicken" {
  body = "whole: hen\nbrown for 9 min as hen: 1 hen (1 kg each)\nserve\n  half of the hen"
  expect check(expansion.expand(for_two("{body}\n  the rest of the hen"), home(), 2))
}
