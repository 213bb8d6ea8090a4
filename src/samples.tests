// Recipes and kitchens for the other tests.
import ./cookware { Vessel }
import ./recipe { Recipe }

pub fn for_two(body: Str) -> Recipe { recipe.parse("title: Test\nserves: 2\n{body}") }

pub fn home() -> List<Vessel> { cookware.parse(cookware.home_kitchen) }
