import ./plan
import ./samples { for_two, home }

fn facts_of(body: Str) -> List<StepFacts> {
  made = plan.make(for_two(body), home(), 2)
  by_job(made.work, made.steps)
}

test "a wait ends within its own step only if nothing is done meanwhile" {
  expect facts_of("boil for 5 min: 2 eggs").map(facts => facts.ends_own_wait) == [true, false]
  expect facts_of("serve\n  boil for 5 min: 2 eggs\n  chop: 1 onion")
    .all(facts => { not facts.ends_own_wait })
}

test "a mixture that a step uses twice is used up by the share that's printed last" {
  takings = facts_of(
    "whip as cream: 1 l cream\ntop\n  with half of the cream\n  half of the cream"
  )[1].takings
  expect takings[1] == Taking { mixture: 0, is_first: true, is_last: false, is_reserved: true }
  expect takings[0] == Taking { mixture: 0, is_first: false, is_last: true, is_reserved: false }
}

test "a batch doesn't reserve what's left for the next batch" {
  facts = facts_of("fry in batches of 100 ml for 1 min: whisk: 300 ml milk")
  expect facts[1..4]
      .map(batch => batch.takings[0])
      .map(taking => (taking.is_last, taking.is_reserved))
    == [(false, false), (false, false), (true, false)]
}
