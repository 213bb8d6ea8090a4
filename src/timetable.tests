import ./expansion
import ./samples { for_two, home }
import ./shelf { Placement }

// The steps are to start the wait, chop, end the wait and serve.
fn chopping_during(wait: Str) -> (List<Job>, List<Step>) {
  work = expansion.expand(for_two("serve\n  {wait}: 2 eggs\n  chop: 1 onion"), home(), 2)
  steps = schedule.plan(work, home())
  expect steps.size == 4 and steps[2].action is :end_wait(_, _)
  expect check(work.jobs, steps)
  (work.jobs, steps)
}

// Moves the end of the wait, and the serving with it.
fn delayed(take steps: List<Step>, seconds: Int) -> List<Step> {
  for edit step in steps[2..] {
    step.start += seconds
    step.end += seconds
  }

  steps
}

test "a pan can't stay on the heat for a second more or less" {
  (all, steps) = chopping_during(each("boil for 5 min", "simmer for 5 min"))
  expect not check(all, delayed(steps, each(-1, 1)))
}

test "what's off the heat may wait longer, but not less" {
  (all, steps) = chopping_during(each("rest for 5 min", "chill for 5 min"))
  expect check(all, delayed(steps, 1))
  expect not check(all, delayed(steps, -1))
}

test "a dish can't stay in the oven for a second more" {
  work = expansion.expand(for_two("bake at 180 C for 5 min: 2 eggs"), home(), 2)
  steps = schedule.plan(work, home())  // Heat the oven, bake, end the baking and serve.
  expect check(work.jobs, steps) and not check(work.jobs, delayed(steps, 1))
}

test "chopping can't overlap the end of a wait, or be squeezed in before it" {
  (all, steps) = chopping_during("boil for 5 min")
  var changed = copy steps
  changed[1].start = steps[2].start - 59
  changed[1].end = changed[1].start + each(59, 60)
  expect not check(all, changed)
}

test "washing takes time too" {
  (all, steps) = chopping_during("boil for 5 min")
  :cook(index, some(place)) = steps[0].action else panic("it starts by boiling")
  var changed = copy steps
  changed[0].action = :cook(index, Placement { ..place, needs_washing: true })
  expect not check(all, changed)
}

test "the pan that's taken off is the one that was put on" {
  (all, steps) = chopping_during("boil for 5 min")
  :end_wait(index, vessel) = steps[2].action else panic("the boiling ends")
  var changed = copy steps
  changed[2].action = :end_wait(index, vessel - 1)
  expect not check(all, changed)
}

test "one batch can't be cooked twice in place of another" {
  work = expansion.expand(for_two("fry for 2 min in batches of 60 ml: 101 g bacon"), home(), 2)
  var steps = schedule.plan(work, home())
  expect check(work.jobs, steps)

  :cook(_, place) = steps[1].action else panic("the second batch is fried")
  steps[1].action = :cook(0, place)
  expect not check(work.jobs, steps)
}
