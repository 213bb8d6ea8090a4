// Which ovenware food is roasted or baked in.
import ./page_helpers { page_of }
import ./plan
import ./samples { for_two }

test "a chicken that's too big for the tray is roasted whole in the dish" {
  file = """
    title: Roast chicken
    serves: 4
    roast at 200 C for 80 min
      1 chicken (1800 g each)
      with 1 tsp salt
    """
  expect page_of(file, 4) == """
    Roast chicken
    Serves 4. Takes about 1 hour 35 minutes.

    Ingredients
    - 1 chicken (1.8 kg)
    - 1 tsp salt

    Equipment
    - baking dish (2.5 l)

    Method
    1. Heat the oven to 200°C.
    2. Once the oven is hot, in the baking dish, roast 1 chicken with 1 tsp salt at 200°C for 1 hour 20 minutes. Then take the baking dish out of the oven.
    3. Serve the roasted chicken.

    """
}

test "a joint that's seasoned first and rested afterwards is roasted whole" {
  file = """
    title: Roast lamb
    serves: 4
    rest for 15 min
      roast at 190 C for 90 min
        season
          2 kg leg of lamb
          with 2 tsp salt
    """
  expect page_of(file, 4) == """
    Roast lamb
    Serves 4. Takes about 2 hours.

    Ingredients
    - 2 kg leg of lamb
    - 2 tsp salt

    Equipment
    - large bowl (3 l)
    - baking dish (2.5 l)

    Method
    1. Heat the oven to 190°C.
    2. In the large bowl, season 2 kg leg of lamb with 2 tsp salt.
    3. Once the oven is hot, in the baking dish, roast the seasoned leg of lamb at 190°C for 1 hour 30 minutes. Then take the baking dish out of the oven.
    4. Rest the roasted leg of lamb for 15 minutes.
    5. Serve the rested leg of lamb.

    """
}

test "a tray that's exactly full is still the first choice for roasting" {
  file = """
    title: Roast parsnips
    serves: 4
    roast at 200 C for 40 min: 750 g parsnips
    """
  expect page_of(file, 8) == """
    Roast parsnips
    Serves 8. Takes about 55 minutes.

    Ingredients
    - 1.5 kg parsnips

    Equipment
    - baking tray (1.5 l)

    Method
    1. Heat the oven to 200°C.
    2. Once the oven is hot, on the baking tray, roast 1.5 kg parsnips at 200°C for 40 minutes. Then take the baking tray out of the oven.
    3. Serve the roasted parsnips.

    """
}

test "a dish that's exactly full, at the servings asked for, is big enough" {
  file = """
    title: Roast parsnips
    serves: 4
    roast at 200 C for 40 min: 1250 g parsnips
    """
  expect page_of(file, 8) == """
    Roast parsnips
    Serves 8. Takes about 55 minutes.

    Ingredients
    - 2.5 kg parsnips

    Equipment
    - baking dish (2.5 l)

    Method
    1. Heat the oven to 200°C.
    2. Once the oven is hot, in the baking dish, roast 2.5 kg parsnips at 200°C for 40 minutes. Then take the baking dish out of the oven.
    3. Serve the roasted parsnips.

    """
}

test "what no ovenware holds is roasted in batches on the tray" {
  file = """
    title: Roast parsnips
    serves: 4
    roast at 200 C for 40 min: 1300 g parsnips
    """
  expect page_of(file, 8) == """
    Roast parsnips
    Serves 8. Takes about 1 hour 35 minutes.

    Ingredients
    - 2.6 kg parsnips, divided

    Equipment
    - baking tray (1.5 l)
    - serving dishes

    Method
    1. Heat the oven to 200°C.
    2. Once the oven is hot, on the baking tray, roast 1.3 kg parsnips at 200°C for 40 minutes (batch 1 of 2). Then take the baking tray out of the oven.
    3. Move the roasted parsnips from the baking tray to a serving dish. On the baking tray, roast 1.3 kg parsnips at 200°C for 40 minutes (batch 2 of 2). Then take the baking tray out of the oven.
    4. Serve all the roasted parsnips.

    """
}

test "cookware that the recipe names is obeyed, even in batches" {
  file = """
    title: Roast parsnips
    serves: 4
    roast in baking tray at 200 C for 40 min: 2 kg parsnips
    """
  expect page_of(file, 4) == """
    Roast parsnips
    Serves 4. Takes about 1 hour 35 minutes.

    Ingredients
    - 2 kg parsnips, divided

    Equipment
    - baking tray (1.5 l)
    - serving dishes

    Method
    1. Heat the oven to 200°C.
    2. Once the oven is hot, on the baking tray, roast 1 kg parsnips at 200°C for 40 minutes (batch 1 of 2). Then take the baking tray out of the oven.
    3. Move the roasted parsnips from the baking tray to a serving dish. On the baking tray, roast 1 kg parsnips at 200°C for 40 minutes (batch 2 of 2). Then take the baking tray out of the oven.
    4. Serve all the roasted parsnips.

    """
}

test "baking takes the first kind that has room for the topping too" {
  file = """
    title: Baked plums
    serves: 4
    top
      bake at 180 C for 30 min: 900 g plums
      with 200 g granola
    """
  expect page_of(file, 4, "baking dish, 1 l\nbaking tray, 3 l\ncake tin, 2 l") == """
    Baked plums
    Serves 4. Takes about 45 minutes.

    Ingredients
    - 900 g plums
    - 200 g granola

    Equipment
    - cake tin (2 l)

    Method
    1. Heat the oven to 180°C.
    2. Once the oven is hot, in the cake tin, bake 900 g plums at 180°C for 30 minutes. Then take the cake tin out of the oven.
    3. Top the baked plums with 200 g granola.
    4. Serve the baked plums.

    """
}

test "frying stays in the frying pan, though a saucepan would hold it all" {
  file = """
    title: Fried mushrooms
    serves: 4
    fry for 6 min: 2 kg mushrooms
    """
  expect page_of(file, 4) == """
    Fried mushrooms
    Serves 4. Takes about 15 minutes.

    Ingredients
    - 2 kg mushrooms, divided

    Equipment
    - frying pan (1.5 l)
    - serving dishes

    Method
    1. In the frying pan, fry 1 kg mushrooms for 6 minutes (batch 1 of 2).
    2. Move the fried mushrooms from the frying pan to a serving dish. In the frying pan, fry 1 kg mushrooms for 6 minutes (batch 2 of 2).
    3. Serve all the fried mushrooms.

    """
}

// Lists each batch that goes into the oven by its line in the recipe, as in "4: baking dish".
fn oven_loads(body: Str, kitchen: Str = cookware.home_kitchen) -> List<Text> {
  vessels = cookware.parse(kitchen)
  made = plan.make(for_two(body), vessels, 2)
  made.steps
    .filter_map(step => {
      :cook(index, some(place)) = step.action else return none
      job = made.work.jobs[index]
      if job.instruction.celsius is none { return none }
      "{job.line}: {vessels[place.vessel].name}"
    })
    .sorted()
}

test "a batch limit keeps food on the tray only if it splits it" {
  expect oven_loads("roast at 200 C for 1 h in batches of 2 l: 2 kg lamb") == ["3: baking dish"]
  expect oven_loads("roast at 200 C for 1 h in batches of 1999 ml: 2 kg lamb")
    == ["3: baking tray", "3: baking tray"]
}

test "cookware that's named for any operation in the same piece is obeyed" {
  expect oven_loads("roast at 200 C for 1 h: marinate for 1 h in baking tray: 2 kg lamb")
    == ["3: baking tray", "3: baking tray"]
}

test "what's chilled after it's roasted still takes the order for roasting" {
  expect oven_loads("chill for 1 h: roast at 200 C for 1 h: 1 kg lamb") == ["3: baking tray"]
}

test "layering that never goes into the oven keeps its cookware" {
  expect page_of(
    "title: Trifle\nserves: 2\nlayer: 2 kg sponge",
    2,
    "baking dish, 1 l\ncake tin, 2 l",
  ).contains("In the baking dish, layer 1 kg sponge (batch 1 of 2).")
}

const squash_on_cod = """
  pour
    roast at 200 C for 1 h: 2 kg squash
    over bake at 200 C for 1 h in baking dish: 500 g cod
  """

test "food is still split if the piece that would hold it can't be spared" {
  expect oven_loads(squash_on_cod, "2 baking trays, 1.5 l\nbaking dish, 2.5 l")
    == ["4: baking tray", "4: baking tray", "5: baking dish"]
}

test "a piece that can't be spared for one food doesn't split another" {
  body = """
    serve
      pour
        roast at 200 C for 1 h: 2 kg squash
        over bake at 200 C for 1 h in baking dish: 500 g cod
      bake at 200 C for 1 h: 3 kg batter
    """
  expect oven_loads(body, "2 baking trays, 1.5 l\nbaking dish, 2.5 l\ncake tin, 3 l")
    == ["5: baking tray", "5: baking tray", "6: baking dish", "7: cake tin"]
}

test "food moves to its second choice to keep something else whole" {
  body = squash_on_cod.replace(" in baking dish", "")
  expect oven_loads(body, "2 baking trays, 1.5 l\nbaking dish, 2.5 l\ncake tin, 2.5 l")
    == ["4: baking dish", "5: cake tin"]
}

test "roast tomatoes are blended with stock in a bowl, and the tray is sized without it" {
  file = """
    title: Roast tomato soup
    serves: 2
    blend
      roast at 200 C for 30 min
        600 g tomatoes
        with 1 tbsp olive oil
      400 ml stock
    """
  expect page_of(file, 4) == """
    Roast tomato soup
    Serves 4. Takes about 45 minutes.

    Ingredients
    - 1.2 kg tomatoes
    - 2 tbsp olive oil
    - 800 ml stock

    Equipment
    - baking tray (1.5 l)
    - large bowl (3 l)
    - stick blender

    Method
    1. Heat the oven to 200°C.
    2. Once the oven is hot, on the baking tray, roast 1.2 kg tomatoes with 2 tbsp olive oil at 200°C for 30 minutes. Then take the baking tray out of the oven.
    3. In the large bowl, blend the roasted tomatoes and 800 ml stock.
    4. Serve the tomato mixture.

    """
}

test "gravy is whisked in the baking dish if the recipe says so" {
  file = """
    title: Onion gravy
    serves: 4
    whisk in baking dish
      300 ml stock
      into roast at 200 C for 30 min: slice: 2 onions
    """
  expect page_of(file, 4) == """
    Onion gravy
    Serves 4. Takes about 45 minutes.

    Ingredients
    - 2 onions
    - 300 ml stock

    Equipment
    - baking dish (2.5 l)
    - knife and board
    - whisk

    Method
    1. Heat the oven to 200°C.
    2. Slice 2 onions.
    3. Once the oven is hot, in the baking dish, roast the sliced onions at 200°C for 30 minutes. Then take the baking dish out of the oven.
    4. Whisk 300 ml stock into the roasted onions.
    5. Serve the onion mixture.

    """
}
