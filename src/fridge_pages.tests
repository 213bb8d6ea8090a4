// Pages for food that's chilled or marinated long before it's needed.
import ./amounts { Servings }
import ./cookware
import ./page
import ./recipe

const bedsit: Str = embed "../examples/bedsit.kitchen"

fn page_of(file: Str, servings: Servings, kitchen: Str = cookware.home_kitchen) -> Text {
  page.compile(recipe.parse(file), cookware.parse(kitchen), servings)
}

test "the first batch of chicken stays cold while the second marinates" {
  file = """
    title: Fried chicken
    serves: 4
    fry for 8 min
      marinate for 12 h: 1200 g chicken
    """
  expect page_of(file, 8, bedsit) == """
    Fried chicken
    Serves 8. Takes about 24 hours 30 minutes.

    Ingredients
    - 2.4 kg chicken, divided

    Equipment
    - mixing bowl (2 l)
    - baking dish (2 l)
    - frying pan (1 l)
    - serving dishes

    Method
    1. In the mixing bowl, marinate 1.2 kg chicken for 12 hours (batch 1 of 2). Then keep the mixing bowl in the fridge until it's needed.
    2. Move the marinated chicken from the mixing bowl to the baking dish. Keep the baking dish in the fridge until it's needed. In the mixing bowl, marinate 1.2 kg chicken for 12 hours (batch 2 of 2). Then take the mixing bowl out of the fridge.
    3. In the frying pan, fry a third of the marinated chicken for 8 minutes (batch 1 of 3).
    4. Move the fried chicken from the frying pan to a serving dish. In the frying pan, fry another third of the marinated chicken for 8 minutes (batch 2 of 3).
    5. Move the fried chicken from the frying pan to a serving dish. In the frying pan, fry the rest of the marinated chicken for 8 minutes (batch 3 of 3).
    6. Serve all the fried chicken.

    """
}

test "only the batch that waits over an hour stays cold, even on a serving dish" {
  file = """
    title: Spiced prawns
    serves: 4
    chill for 2 h
      2400 g prawns
      with 1 tsp chinese 5 spice
    """
  expect page_of(file, 12) == """
    Spiced prawns
    Serves 12. Takes about 4 hours 5 minutes.

    Ingredients
    - 7.2 kg prawns, divided
    - 1 tbsp chinese 5 spice, divided

    Equipment
    - 2 large bowls (3 l)
    - serving dishes

    Method
    1. In the first large bowl, chill 2.4 kg prawns with 1 tsp chinese 5 spice for 2 hours (batch 1 of 3).
    2. About 3 minutes before the time in step 1 is up, in the second large bowl, chill 2.4 kg prawns with 1 tsp chinese 5 spice for 2 hours (batch 2 of 3).
    3. When the time in step 1 is up, keep the first large bowl in the fridge until it's needed.
    4. Move the chilled prawns from the first large bowl to a serving dish. Keep the serving dish in the fridge until it's needed. In the first large bowl, chill 2.4 kg prawns with 1 tsp chinese 5 spice for 2 hours (batch 3 of 3).
    5. When the time in step 2 is up, take the second large bowl out of the fridge.
    6. When the time in step 4 is up, take the first large bowl out of the fridge.
    7. Serve all the chilled prawns.

    """
}
