import ./samples { for_two }

test "rounds share one pair of lists, and their steps are numbered straight through" {
  kitchen = cookware.parse("bowl, 250 ml\nfrying pan, 1 l")
  expect compile(for_two("fry for 3 min: whisk: 4 eggs"), kitchen, 3) == """
    Test
    Serves 3. Takes about 15 minutes.

    Ingredients
    - 6 eggs, divided

    Equipment
    - bowl (250 ml)
    - frying pan (1 l)
    - whisk

    Method, round 1 of 2: 2 servings
    1. In the bowl, whisk 4 eggs.
    2. In the frying pan, fry the whisked eggs for 3 minutes.
    3. Serve the fried eggs.

    Method, round 2 of 2: 1 serving (wash up first)
    4. In the bowl, whisk 2 eggs.
    5. In the frying pan, fry the whisked eggs for 3 minutes.
    6. Serve the fried eggs.

    """
}
