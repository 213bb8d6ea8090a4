// These tests run the real main on a simulated machine.
import server/scenarios { CommandResult, run_command, start_command, write_file }

const mousse: Str = embed "../examples/mousse.recipe"
const lasagne: Str = embed "../examples/lasagne.recipe"
const bedsit: Str = embed "../examples/bedsit.kitchen"

fn with_tool(scene: fn()) {
  files = [("mousse", mousse), ("lasagne", lasagne), ("bedsit", bedsit)]
  scenarios.run(main, autostart: false, files: files.map(x => (x.0, x.1.bytes)), scene)
}

fn refusal(exit_code: u8, message: Str) -> CommandResult {
  CommandResult { exit_code, stderr: "recipe-steps: {message}\n" }
}

test "a recipe is read from standard input, and scaled" with scenarios {
  with_tool(() => {
    input = "title: Eggs\nserves: 1\nfry for 3 min: whisk: 2 eggs\n"
    expected = """
      Eggs
      Serves 3. Takes about 10 minutes.

      Ingredients
      - 6 eggs

      Equipment
      - small bowl (750 ml)
      - frying pan (1 l)
      - whisk

      Method
      1. In the small bowl, whisk 6 eggs.
      2. In the frying pan, fry the whisked eggs for 3 minutes.
      3. Serve the fried eggs.

      """
    expect run_command("- --servings 3 --kitchen bedsit", input: input)
      == CommandResult { stdout: expected }
  })
}

test "the recipe's servings and a home kitchen are the defaults" with scenarios {
  with_tool(() => {
    write_file("home", cookware.home_kitchen)
    expect run_command("lasagne").exit_code == 0
    expect run_command("lasagne") == run_command("lasagne -s 4 -k home")
  })
}

test "each kind of failure has its message and its exit code" with scenarios {
  with_tool(() => {
    write_file("bowl", "bowl, 1 l")
    write_file("binary", [u8(255)])
    expect run_command("bedsit")
      == refusal(1, "bedsit:2: expected a line such as \"title: Tomato soup\"")
    expect run_command("mousse -k mousse")
      == refusal(1, "mousse:1: expected cookware and its size, as in \"2 large bowls, 3 l\"")
    expect run_command("binary") == refusal(1, "binary: this isn't UTF-8 text")
    expect run_command("nothing") == refusal(2, "\"nothing\": no such file or folder")
    expect run_command("mousse -s {each(0, 1001)}").exit_code == 2
    expect run_command("mousse -k bowl")
      == refusal(3, "mousse:12: the kitchen has no saucepan or frying pan to melt in")
  })
}

test "a reader that goes away ends the tool with 141" with scenarios {
  with_tool(() => {
    process = start_command("mousse")
    process.close_output()
    expect process.wait_for_exit(1m) == 141
  })
}

test "half of a whole egg is a mistake in the recipe" with scenarios {
  with_tool(() => {
    body = "boil for 8 min\n  1 1/2 eggs\n  in 1 l water\n"
    write_file("dish.recipe", "title: Boiled eggs\nserves: 2\nwhole: eggs\n{body}")
    expect run_command("dish.recipe")
      == refusal(1, "dish.recipe:5: \"eggs\" is listed as whole, so give a whole number")
  })
}

test "a turkey that fits nowhere is refused by name" with scenarios {
  with_tool(() => {
    body = "roast at 180 C for 3 h: 1 turkey (5 kg each)\n"
    write_file("dish.recipe", "title: Christmas roast\nserves: 8\nwhole: turkey\n{body}")
    reason = "no baking tray or baking dish holds a portion that keeps 1 turkey (5 kg) whole"
    expect run_command("dish.recipe") == refusal(3, "dish.recipe:4: {reason}")
  })
}

test "a second amount on a line is a mistake in the recipe" with scenarios {
  with_tool(() => {
    (title, line, servings) = each(
      ("Egg wash", "whisk for 4 min: 200 ml milk and 2 eggs", 16),
      ("Steaks", "fry for 5 min: 4 steaks in 2 tbsp oil (250 g each)", 12),
    )
    write_file("dish.recipe", "title: {title}\nserves: 4\n\n{line}\n")
    reason = "give just one amount, as in \"1 1/2 onions\" or \"1.2 kg flour\""
    expect run_command("dish.recipe --servings {servings}") == refusal(1, "dish.recipe:4: {reason}")
  })
}

test "servings that don't fit the bowl are made in rounds, the largest first" with scenarios {
  with_tool(() => {
    write_file("dish.recipe", "title: Omelettes\nserves: 2\n\nfry for 3 min: whisk: 4 eggs\n")
    write_file("my.kitchen", "bowl, 250 ml\nfrying pan, 1 l\n")
    expected = """
      Omelettes
      Serves 5. Takes about 20 minutes.

      Ingredients
      - 10 eggs, divided

      Equipment
      - bowl (250 ml)
      - frying pan (1 l)
      - whisk

      Method, round 1 of 3: 2 servings
      1. In the bowl, whisk 4 eggs.
      2. In the frying pan, fry the whisked eggs for 3 minutes.
      3. Serve the fried eggs.

      Method, round 2 of 3: 2 servings (wash up first)
      4. In the bowl, whisk 4 eggs.
      5. In the frying pan, fry the whisked eggs for 3 minutes.
      6. Serve the fried eggs.

      Method, round 3 of 3: 1 serving (wash up first)
      7. In the bowl, whisk 2 eggs.
      8. In the frying pan, fry the whisked eggs for 3 minutes.
      9. Serve the fried eggs.

      """
    expect run_command("dish.recipe --servings 5 --kitchen my.kitchen")
      == CommandResult { stdout: expected }
  })
}

test "a pinch that two batches share is measured out once" with scenarios {
  with_tool(() => {
    write_file(
      "dish.recipe",
      "title: Salted mushrooms\nserves: 4\n\nfry for 5 min\n  2 kg mushrooms\n  with 1 pinch of salt\n",
    )
    expected = """
      Salted mushrooms
      Serves 4. Takes about 15 minutes.

      Ingredients
      - 1 pinch of salt
      - 2 kg mushrooms, divided

      Equipment
      - frying pan (1.5 l)
      - serving dishes

      Method
      1. Measure out 1 pinch of salt.
      2. In the frying pan, fry 1 kg mushrooms with half of the measured salt for 5 minutes (batch 1 of 2).
      3. Move the fried mushrooms from the frying pan to a serving dish. In the frying pan, fry 1 kg mushrooms with the rest of the measured salt for 5 minutes (batch 2 of 2).
      4. Serve all the fried mushrooms.

      """
    expect run_command("dish.recipe") == CommandResult { stdout: expected }
  })
}

test "what's weighed and what's spooned are listed apart" with scenarios {
  with_tool(() => {
    input = """
      title: Buttered peas
      serves: 1

      simmer for 4 min
        150 g peas
        with 10 g butter
        with 1 tsp butter
      """
    expected = """
      Buttered peas
      Serves 7. Takes about 10 minutes.

      Ingredients
      - 1.05 kg peas
      - 70 g butter
      - 2 tbsp + 1 tsp butter

      Equipment
      - small saucepan (1.5 l)

      Method
      1. In the small saucepan, simmer 1.05 kg peas with 70 g butter and 2 tbsp + 1 tsp butter for 4 minutes. Then take the small saucepan off the heat.
      2. Serve the simmered peas.

      """
    expect run_command("- --servings 7", input: input) == CommandResult { stdout: expected }
  })
}

test "the last two of seventeen steaks get a step of their own" with scenarios {
  with_tool(() => {
    write_file(
      "dish.recipe",
      "title: Big steaks\nserves: 1\nwhole: steak\n\nfry for 6 min: 1 steak (450 g each)\n",
    )
    expected = """
      Big steaks
      Serves 17. Takes about 40 minutes.

      Ingredients
      - 17 steaks (450 g each), divided

      Equipment
      - frying pan (1.5 l)
      - serving dishes

      Method
      1. In the frying pan, fry 3 steaks for 6 minutes (batch 1 of 6).
      2. Move the fried steaks from the frying pan to a serving dish. In the frying pan, fry 3 steaks for 6 minutes (batch 2 of 6).
      3. Repeat step 2 for batches 3 to 5.
      4. Move the fried steaks from the frying pan to a serving dish. In the frying pan, fry 2 steaks for 6 minutes (batch 6 of 6).
      5. Serve all the fried steaks.

      """
    expect run_command("dish.recipe --servings 17") == CommandResult { stdout: expected }
  })
}

test "a side dish that has no pan is refused by its line" with scenarios {
  with_tool(() => {
    file = """
      title: Pork with rice
      serves: 4

      serve
        roast for 4 h at 150 C: 1400 g pork
        with boil for 10 min
          300 g rice
          in 600 ml water
      """
    write_file("dish.recipe", file)
    write_file("my.kitchen", "baking tray, 1.5 l\nfrying pan, 2 l\n")
    reason = "the kitchen has no saucepan to boil in"
    expect run_command("dish.recipe --kitchen my.kitchen") == refusal(3, "dish.recipe:6: {reason}")
  })
}

test "a bowl beside a large bowl is a mistake in the kitchen" with scenarios {
  with_tool(() => {
    file = """
      title: Eggs
      serves: 2

      whisk: 2 eggs
      """
    write_file("dish.recipe", file)
    write_file("my.kitchen", "bowl, 1 l\nlarge bowl, 3 l\n")
    reason =
      "a cook couldn't tell \"the large bowl\" from \"the bowl\": add a word, or give a count"
    expect run_command("dish.recipe --kitchen my.kitchen") == refusal(1, "my.kitchen:2: {reason}")
  })
}

test "cream that's left over is a mistake in the recipe" with scenarios {
  with_tool(() => {
    file = """
      title: Berries and cream
      serves: 2

      whip as cream: 200 ml double cream

      top
        300 g strawberries
        with half of the cream
      """
    write_file("dish.recipe", file)
    reason = "not all of the cream is used: use \"the rest of the cream\" somewhere"
    expect run_command("dish.recipe") == refusal(1, "dish.recipe:4: {reason}")
  })
}
