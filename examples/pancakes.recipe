title: Pancakes with apples
serves: 2

serve
  fry in batches of 150 ml for 3 min as pancakes until golden on both sides
    rest for 20 min
      whisk as batter until smooth
        100 g flour
        2 eggs
        200 ml milk
        1 pinch of salt
    in 15 g butter
  with simmer for 10 min
    slice: peel: 2 apples
    with 1 tbsp sugar
    with 15 g butter
