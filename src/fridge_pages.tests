// Pages for food that's chilled or marinated long before it's needed.
import ./page_helpers { page_of, steps_of }

const bedsit: Str = embed "../examples/bedsit.kitchen"

test "the first batch of chicken stays cold while the second marinates" {
  file = """
    title: Fried chicken
    serves: 4
    fry for 8 min
      marinate for 12 h: 1200 g chicken
    """
  expect page_of(file, 8, bedsit) == """
    Fried chicken
    Serves 8. Takes about 24 hours 30 minutes.

    Ingredients
    - 2.4 kg chicken, divided

    Equipment
    - mixing bowl (2 l)
    - baking dish (2 l)
    - frying pan (1 l)
    - serving dishes

    Method
    1. In the mixing bowl, marinate 1.2 kg chicken for 12 hours (batch 1 of 2). Then keep the mixing bowl in the fridge until it's needed.
    2. Move the marinated chicken from the mixing bowl to the baking dish. Keep the baking dish in the fridge until it's needed. In the mixing bowl, marinate 1.2 kg chicken for 12 hours (batch 2 of 2). Then take the mixing bowl out of the fridge.
    3. In the frying pan, fry a third of the marinated chicken for 8 minutes (batch 1 of 3).
    4. Move the fried chicken from the frying pan to a serving dish. In the frying pan, fry another third of the marinated chicken for 8 minutes (batch 2 of 3).
    5. Move the fried chicken from the frying pan to a serving dish. In the frying pan, fry the rest of the marinated chicken for 8 minutes (batch 3 of 3).
    6. Serve all the fried chicken.

    """
}

test "only the batch that waits over an hour stays cold, even on a serving dish" {
  file = """
    title: Spiced prawns
    serves: 4
    chill for 2 h
      2400 g prawns
      with 1 tsp chinese 5 spice
    """
  expect page_of(file, 12) == """
    Spiced prawns
    Serves 12. Takes about 4 hours 5 minutes.

    Ingredients
    - 7.2 kg prawns, divided
    - 1 tbsp chinese 5 spice, divided

    Equipment
    - 2 large bowls (3 l)
    - serving dishes

    Method
    1. In the first large bowl, chill 2.4 kg prawns with 1 tsp chinese 5 spice for 2 hours (batch 1 of 3).
    2. About 3 minutes before the time in step 1 is up, in the second large bowl, chill 2.4 kg prawns with 1 tsp chinese 5 spice for 2 hours (batch 2 of 3).
    3. When the time in step 1 is up, keep the first large bowl in the fridge until it's needed.
    4. Move the chilled prawns from the first large bowl to a serving dish. Keep the serving dish in the fridge until it's needed. In the first large bowl, chill 2.4 kg prawns with 1 tsp chinese 5 spice for 2 hours (batch 3 of 3).
    5. When the time in step 2 is up, take the second large bowl out of the fridge.
    6. When the time in step 4 is up, take the first large bowl out of the fridge.
    7. Serve all the chilled prawns.

    """
}

test "a batch may stand for an hour, and not a second more" {
  // The second batch takes 30 seconds to make room for, and a minute to start.
  (seconds, ending) = each(
    (3510, "Then take the bowl out of the fridge."),
    (3511, "Then keep the bowl in the fridge until it's needed."),
  )
  expect steps_of("chill for {seconds} s: 2 kg prawns", "bowl, 1 l")[0].ends_with(ending)
}

test "the hour runs from when the time is up, though the cook is busy then" {
  body = "serve\n  chill for 5 min: 200 g prawns\n  chop for 66 min: 2 onions"
  expect steps_of(body, "bowl, 1 l")[2]
    == "3. When the time in step 1 is up, keep the bowl in the fridge until it's needed."
}

test "food stays cold for its last use, though its first is at once" {
  body = "fry in batches of 500 ml for 61 min: marinate for 2 h: 1 kg chicken"
  expect steps_of(body, "bowl, 1 l\nfrying pan, 1 l")[0]
    .ends_with("Then keep the bowl in the fridge until it's needed.")
}

test "a cake that's turned out stays cold on the rack, before the tin is washed" {
  cake = "chill for 1 h: bake for 20 min at 180 C: 500 g dough"
  body = "slice\n  chill for 3 h: bake for 20 min at 180 C: 500 g flour\n  {cake}"
  expect steps_of(body, "cake tin, 1 l").any(
    step => step.contains(
      "to a wire rack. Keep the wire rack in the fridge until it's needed. Wash the cake tin."
    )
  )
}

test "\"Repeat\" stops at the first batch that needn't stay cold" {
  steps = steps_of("chill for 25 min: 9 kg prawns", "bowl, 1 l")
  keep_dish = "Keep the serving dish in the fridge until it's needed."
  expect steps[1].contains(keep_dish) and steps[1].contains("(batch 2 of 9). Then keep")
  expect steps[2] == "3. Repeat step 2 for batches 3 to 6."
  expect steps[3].contains(keep_dish) and steps[3].contains("(batch 7 of 9). Then take")
  expect not steps[4].contains(keep_dish) and steps[4].contains("(batch 8 of 9). Then take")
}
