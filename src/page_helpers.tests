// Helpers for the tests that read a printed page.
import ./amounts { Servings }
import ./cookware
import ./page
import ./cook
import ./recipe
import ./samples { for_two }

pub fn page_of(file: Str, servings: Servings, kitchen: Str = cookware.home_kitchen) -> Text {
  page.compile(recipe.parse(file), cookware.parse(kitchen), servings)
}

pub fn numbered_steps(printed: Str) -> List<Text> {
  printed.lines().filter(line => line.get(0) is some('1'..='9')).map(line => line.text())
}

// The steps for two, which the test cook has to be able to follow.
pub fn steps_of(
  body: Str,
  kitchen: Str = cookware.home_kitchen,
  whole: List<Text> = [],
) -> List<Text> {
  printed = page.compile(for_two(body), cookware.parse(kitchen), 2)
  _ = cook.follow_page(printed, whole)
  numbered_steps(printed)
}
