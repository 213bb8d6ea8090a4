import ./expansion
import ./jobs { Share }
import ./samples { for_two, home }
import ./shelf { Clearing, Placement }

const divided_egg = """
  whisk as egg: 4 eggs
  serve
    fry for 1 min: 1/3 of the egg
    chop: the rest of the egg
  """

fn planned(body: Str) -> (Work, List<Step>) {
  work = expansion.expand(for_two(body), home(), 2)
  steps = schedule.plan(work, home())
  expect check(work, steps, home().size)
  (work, steps)
}

test "shares that come to a little more or less than all of a mixture are caught" {
  (work, steps) = planned(divided_egg)
  var changed = copy work
  changed.jobs[1].inputs[0].part =
    :mixture(0, Share { numerator: each(333, 334), denominator: 1000 })
  expect not check(changed, steps, home().size)
}

test "a pan can't be emptied into a bowl that holds something else" {
  // The steps are to whisk, mash, fry, brown and serve, and the browning needs the frying pan.
  (work, steps) = planned(
    "serve\n  whisk: 4 eggs\n  mash: 1 apple\n  fry for 1 min: 1 onion\n  brown for 1 min: 1 carrot"
  )
  :cook(_, some(bowl)) = steps[0].action else panic("it starts by whisking")
  :cook(index, some(pan)) = steps[3].action else panic("the browning has a pan")
  clearing = Clearing { mixture: 2, to: :vessel(bowl.vessel, false) }

  var changed = copy steps
  changed[3].action = :cook(index, Placement { ..pan, clearing })
  expect pan.clearing?.mixture == 2 and not check(work, changed, home().size)
}
