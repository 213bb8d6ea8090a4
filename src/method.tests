import ./cookware
import ./page_helpers { page_of }
import ./repeats
import ./samples { for_two }

// The steps for two, straight from the writer.
fn method_of(body: Str, kitchen_file: Str = cookware.home_kitchen) -> List<Text> {
  kitchen = cookware.parse(kitchen_file)
  made = plan.make(for_two(body), kitchen, 2)
  facts = step_facts.by_job(made.work, made.steps)
  write(
    made,
    Equipment(kitchen, [made]),
    facts,
    repeats.find(made.work, made.steps, facts),
    1,
  ).prose
    .text(Set())
    .trim_start()
    .lines()
    .map(line => line.text())
}

test "waits are filled, timed and ended" {
  body = """
    toss
      drain
        boil for 10 min
          200 g pasta
          in 1 l water
      simmer in frying pan for 40 min as sauce until thick: 400 g tomatoes
      with finely grate: 30 g cheese
    """
  expect method_of(body) == [
    "1. In the frying pan, simmer 400 g tomatoes for 40 minutes, until thick, to make the sauce.",
    "2. Meanwhile, finely grate 30 g cheese.",
    "3. About 14 minutes before the time in step 1 is up, in the small saucepan, boil 200 g pasta in 1 l water for 10 minutes. Then take the small saucepan off the heat.",
    "4. Drain the boiled pasta.",
    "5. When the time in step 1 is up, take the frying pan off the heat.",
    "6. In the small saucepan, toss the drained pasta and the sauce with the grated cheese.",
    "7. Serve the pasta mixture.",
  ]
}

test "a share is reserved, and a phrase changes when something else comes to fit it" {
  body = """
    whip as cream: 300 ml double cream
    top
      fold
        2/3 of the cream
        into mash: 200 g raspberries
      with the rest of the cream
    """
  expect method_of(body) == [
    "1. In the small bowl, whip 300 ml double cream.",
    "2. In the large bowl, mash 200 g raspberries.",
    "3. Fold two thirds of the cream (reserve the rest) into the mashed raspberries.",
    "4. Top the raspberry mixture with the rest of the whipped cream.",
    "5. Serve the raspberry mixture.",
  ]
}

test "batches are gathered, and then used together" {
  expect method_of(
    "mash: fry for 5 min in batches of 200 ml: slice: 3 apples",
    "frying pan, 1 l\nbowl, 1 l",
  )
    == [
      "1. Slice 3 apples.",
      "2. In the frying pan, fry a third of the sliced apples for 5 minutes (batch 1 of 3).",
      "3. Move the fried apples from the frying pan to the bowl. In the frying pan, fry another third of the sliced apples for 5 minutes (batch 2 of 3).",
      "4. Move the fried apples from the frying pan to the bowl. In the frying pan, fry the rest of the sliced apples for 5 minutes (batch 3 of 3).",
      "5. In the bowl, mash all the fried apples.",
      "6. Serve the mashed apples.",
    ]
}

test "twins are told apart by step, even within one sentence" {
  expect method_of("mix\n  chop: 1 onion\n  chop: 2 onions")[2]
    == "3. In the small bowl, mix the chopped onion (from step 1) and the chopped onions (from step 2)."
}

test "the cook waits for the oven" {
  expect method_of("roast at 200 C for 1 h: 1 potato")[..2] == [
    "1. Heat the oven to 200°C.",
    "2. Once the oven is hot, on the baking tray, roast 1 potato at 200°C for 1 hour. Then take the baking tray out of the oven.",
  ]
}

test "with two targets, the step says where it's done, and the first that's printed gives the name" {
  (puree, custard) = ("onto mash as puree: 1 apple", "over whisk as custard: 2 eggs")
  targets = each("{puree}\n  {custard}", "{custard}\n  {puree}")
  expect method_of("spread\n  50 g jam\n  {targets}")[2..] == [
    "3. In the large bowl, spread 50 g jam onto the puree over the custard.",
    "4. Serve the puree.",
  ]
}

test "a step that's put off goes by the wait that ends first, and is never told to start late" {
  body = """
    serve
      simmer for 2 h: 500 g beef
      chill for 7170 s: 1 apple
      boil for 10 min: 200 g pasta
    """

  // The pasta is planned for 11 1/2 minutes before the beef is done, and 12 before the apple is.
  expect method_of(body)[2].starts_with("3. About 12 minutes before the time in step 1 is up,")
}

test "a soup that has cheese grated over it is still in its pan" {
  body = """
    serve
      grate
        50 g cheese
        over simmer for 20 min as soup: 1 l stock
      melt: 50 g butter
    """
  steps = method_of(body, "saucepan, 1.5 l")
  expect steps[1] == "2. Grate 50 g cheese over the soup."
  expect steps[2].contains("from the saucepan to a serving dish. Wash the saucepan.")
}

test "eggs that are boiled and then cooled are still boiled eggs" {
  body = "serve\n  cool for 5 min: boil for 9 min: 2 eggs\n  with slice: boil for 4 min: 2 eggs"
  expect method_of(body)[5] == "6. Slice the boiled eggs (from step 2)."
}

test "a soup isn't grated, melted or drained because something is added to it that way" {
  verb = each("grate", "measure", "melt", "drain")
  body = "{verb}\n  50 g cheese\n  into heat as soup: 1 l stock"
  expect method_of(body).last() == "3. Serve the soup."
}

test "mixtures whose names only look the same are told apart" {
  name = each("cre\u{300}me fraîche", "crème\u{a0}fraîche", "crème fraî\u{ad}che")
  expect method_of("serve\n  whip: 100 ml crème fraîche\n  whip: 100 ml {name}")[2]
    .contains("(from step 1)")
}

test "only a plural loses its ending, whatever its case" {
  expect method_of("mix\n  2 Tomatoes\n  9 g rice")[1] == "2. Serve the Tomato mixture."
  expect method_of("mix\n  90 g fromage frais\n  1 egg")[1] == "2. Serve the fromage frais mixture."
}

test "emptying a pan names just the batch that's in it" {
  body = "serve\n  boil for 5 min: 4 l water\n  boil for 5 min: 4 l water"
  expect method_of(body, "saucepan, 1 l")[7]
    .starts_with("8. Move the boiled water (from step 7) from the saucepan to a serving dish.")
}

test "a step needn't say where because of an ingredient that's marked \"in\"" {
  body = "simmer for 30 min\n  brown for 8 min: 800 g meatballs\n  in 500 ml stock"
  expect method_of(body)[1].starts_with("2. Simmer the browned meatballs in 500 ml stock")
  expect method_of(body.replace("in 500 ml stock", "in chop: 2 tomatoes"))[2]
    .starts_with("3. In the small saucepan, simmer the browned meatballs in the chopped tomatoes")
}

test "meatballs that are simmered in a sauce say which pan that's in" {
  file = """
    title: Meatballs with rice
    serves: 4
    serve
      simmer for 30 min
        brown for 8 min: 800 g meatballs
        in simmer for 20 min as sauce: 1 kg tomatoes
      with boil for 10 min
        200 g rice
        in 500 ml water
    """
  expect page_of(file, 4) == """
    Meatballs with rice
    Serves 4. Takes about 55 minutes.

    Ingredients
    - 1 kg tomatoes
    - 800 g meatballs
    - 200 g rice
    - 500 ml water

    Equipment
    - small saucepan (1.5 l)
    - large saucepan (4 l)

    Method
    1. In the small saucepan, simmer 1 kg tomatoes for 20 minutes, to make the sauce.
    2. About 11 minutes before the time in step 1 is up, in the large saucepan, brown 800 g meatballs for 8 minutes.
    3. When the time in step 1 is up, take the small saucepan off the heat.
    4. In the large saucepan, simmer the browned meatballs in the sauce for 30 minutes.
    5. About 12 minutes before the time in step 4 is up, wash the small saucepan. In the small saucepan, boil 200 g rice in 500 ml water for 10 minutes.
    6. When the time in step 4 is up, take the large saucepan off the heat.
    7. When the time in step 5 is up, take the small saucepan off the heat.
    8. Serve the simmered meatballs with the boiled rice.

    """
}
