// These tests run the real main on a simulated machine.
import server/scenarios { CommandResult, run_command, start_command, write_file }

const mousse: Str = embed "../examples/mousse.recipe"
const lasagne: Str = embed "../examples/lasagne.recipe"
const bedsit: Str = embed "../examples/bedsit.kitchen"

fn with_tool(scene: fn()) {
  files = [("mousse", mousse), ("lasagne", lasagne), ("bedsit", bedsit)]
  scenarios.run(main, autostart: false, files: files.map(x => (x.0, x.1.bytes)), scene)
}

fn refusal(exit_code: u8, message: Str) -> CommandResult {
  CommandResult { exit_code, stderr: "recipe-steps: {message}\n" }
}

test "a recipe is read from standard input, and scaled" with scenarios {
  with_tool(() => {
    input = "title: Eggs\nserves: 1\nfry for 3 min: whisk: 2 eggs\n"
    expected = """
      Eggs
      Serves 3. Takes about 10 minutes.

      Ingredients
      - 6 eggs

      Equipment
      - small bowl (750 ml)
      - frying pan (1 l)
      - whisk

      Method
      1. In the small bowl, whisk 6 eggs.
      2. In the frying pan, fry the whisked eggs for 3 minutes.
      3. Serve the fried eggs.

      """
    expect run_command("- --servings 3 --kitchen bedsit", input: input)
      == CommandResult { stdout: expected }
  })
}

test "the recipe's servings and a home kitchen are the defaults" with scenarios {
  with_tool(() => {
    write_file("home", cookware.home_kitchen)
    expect run_command("lasagne").exit_code == 0
    expect run_command("lasagne") == run_command("lasagne -s 4 -k home")
  })
}

test "each kind of failure has its message and its exit code" with scenarios {
  with_tool(() => {
    write_file("bowl", "bowl, 1 l")
    write_file("binary", [u8(255)])
    expect run_command("bedsit")
      == refusal(1, "bedsit:2: expected a line such as \"title: Tomato soup\"")
    expect run_command("mousse -k mousse")
      == refusal(1, "mousse:1: expected cookware and its size, as in \"2 large bowls, 3 l\"")
    expect run_command("binary") == refusal(1, "binary: this isn't UTF-8 text")
    expect run_command("nothing") == refusal(2, "\"nothing\": no such file or folder")
    expect run_command("mousse -s {each(0, 1001)}").exit_code == 2
    expect run_command("mousse -k bowl")
      == refusal(3, "mousse:12: the kitchen has no saucepan or frying pan to melt in")
  })
}

test "a reader that goes away ends the tool with 141" with scenarios {
  with_tool(() => {
    process = start_command("mousse")
    process.close_output()
    expect process.wait_for_exit(1m) == 141
  })
}

test "half of a whole egg is a mistake in the recipe" with scenarios {
  with_tool(() => {
    body = "boil for 8 min\n  1 1/2 eggs\n  in 1 l water\n"
    write_file("dish.recipe", "title: Boiled eggs\nserves: 2\nwhole: eggs\n{body}")
    expect run_command("dish.recipe")
      == refusal(1, "dish.recipe:5: \"eggs\" is listed as whole, so give a whole number")
  })
}

test "a turkey that fits nowhere is refused by name" with scenarios {
  with_tool(() => {
    body = "roast at 180 C for 3 h: 1 turkey (5 kg each)\n"
    write_file("dish.recipe", "title: Christmas roast\nserves: 8\nwhole: turkey\n{body}")
    reason = "no baking tray or baking dish holds a portion that keeps 1 turkey (5 kg) whole"
    expect run_command("dish.recipe") == refusal(3, "dish.recipe:4: {reason}")
  })
}

test "a second amount on a line is a mistake in the recipe" with scenarios {
  with_tool(() => {
    (title, line, servings) = each(
      ("Egg wash", "whisk for 4 min: 200 ml milk and 2 eggs", 16),
      ("Steaks", "fry for 5 min: 4 steaks in 2 tbsp oil (250 g each)", 12),
    )
    write_file("dish.recipe", "title: {title}\nserves: 4\n\n{line}\n")
    reason = "give just one amount, as in \"1 1/2 onions\" or \"1.2 kg flour\""
    expect run_command("dish.recipe --servings {servings}") == refusal(1, "dish.recipe:4: {reason}")
  })
}
