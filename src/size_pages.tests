// Pages for counted ingredients, with their names and sizes.
import ./page
import ./page_helpers { page_of }
import ./samples { for_two, home }

test "cloves garlic are cloves of garlic" {
  file = """
    title: Garlic mushrooms
    serves: 2
    top
      fry for 6 min
        250 g mushrooms
        crush: 2 cloves garlic
        in 30 g butter
      with grate: 1 clove of garlic
    """
  expect page_of(file, 2) == """
    Garlic mushrooms
    Serves 2. Takes about 10 minutes.

    Ingredients
    - 3 cloves of garlic, divided
    - 250 g mushrooms
    - 30 g butter

    Equipment
    - frying pan (1.5 l)
    - knife and board
    - grater

    Method
    1. Crush 2 cloves of garlic.
    2. Grate 1 clove of garlic.
    3. In the frying pan, fry 250 g mushrooms and the crushed cloves of garlic in 30 g butter for 6 minutes.
    4. Top the mushroom mixture with the grated clove of garlic.
    5. Serve the mushroom mixture.

    """
}

test "the list gives each size as it was written, however many are needed" {
  file = """
    title: Steak and bacon
    serves: 2
    fry for 6 min
      2 fillet steaks (150 g each)
      4 thin rashers bacon (25 g each)
      1 stick celery (40 g each)
    """
  expect page_of(file, 4) == """
    Steak and bacon
    Serves 4. Takes about 10 minutes.

    Ingredients
    - 4 fillet steaks (150 g each)
    - 8 thin rashers of bacon (25 g each)
    - 2 sticks of celery (40 g each)

    Equipment
    - frying pan (1.5 l)

    Method
    1. In the frying pan, fry 4 fillet steaks, 8 thin rashers of bacon and 2 sticks of celery for 6 minutes.
    2. Serve the fillet steak mixture.

    """
}

test "tins of two sizes are listed apart, and the steps say which is which" {
  file = """
    title: Leeks in tomato
    serves: 4
    stir
      1 tin of tomatoes (200 g each)
      1 leek (200 g each)
      into simmer for 20 min
        1 leek (0.2 kg each)
        2 tins of tomatoes (400 g each)
    """
  expect page_of(file, 4) == """
    Leeks in tomato
    Serves 4. Takes about 25 minutes.

    Ingredients
    - 2 leeks (200 g each), divided
    - 2 tins of tomatoes (400 g each)
    - 1 tin of tomatoes (200 g)

    Equipment
    - small saucepan (1.5 l)

    Method
    1. In the small saucepan, simmer 1 leek and 2 tins of tomatoes (400 g each) for 20 minutes. Then take the small saucepan off the heat.
    2. Stir 1 tin of tomatoes (200 g) and 1 leek into the leek mixture.
    3. Serve the leek mixture.

    """
}

test "the steps give sizes only for a name that's counted on several lines" {
  body = """
    mix
      1 onion
      2 Onions (80 g each)
      90 g onion
      1 leek (200 g each)
      90 g leek
    """
  expect page.compile(for_two(body), home(), 2)
    .contains("mix 1 onion, 2 Onions (80 g each), 90 g onion, 1 leek and 90 g leek.")
}
