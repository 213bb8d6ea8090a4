fn amount(text: Str) -> Amount { parse(text.words().list()).0 }

test "an amount is printed as it's written" {
  text = each(
    "250 g",
    "0.05 g",
    "7.5 ml",
    "1.25 kg",
    "1234 g",
    "2 l",
    "1/3 tsp",
    "4 tsp",
    "1 1/2 tbsp",
    "1 pinch",
    "2 pinches",
    "3",
    "1 3/4",
  )
  expect amount(text).text() == text
}

test "an amount is printed in the unit that suits its size" {
  expect amount("1500 ml").text() == "1.5 l"
  expect amount("1/8 kg").text() == "125 g"
  expect amount("6 tsp").text() == "2 tbsp"
  expect amount("7 tsp").text() == "2 tbsp + 1 tsp"
  expect amount("0.5").text() == "1/2"
}

test "every fraction of a unit is printed exactly" {
  for (measure, step) in [
    (Measure.mass, 12),
    (:volume, 12),
    (:spoons, 1),
    (:pinches, 1),
    (:count, 1),
  ] {
    // These run across the changes from teaspoons to tablespoons, and from grams to kilograms.
    for start in [0, 6 * one, 995 * one, 1005 * one] {
      for ticks in (start + step)..=(start + 6 * one) by step {
        parts = Amount { measure, ticks }.text().split_text(" + ").map(text => amount(text))
        expect parts.all(part => part.measure == measure) and parts.sum(part => part.ticks) == ticks
      }
    }
  }
}

test "a bad number is refused" {
  expect amount(each("", "x", "-1", "1/0", "1.", ".5", "1/2/3", "200g")) fails :unreadable
  expect amount(each("0", "0.0 g", "0/4")) fails :zero
  expect amount(each("100001", "101 kg", "99999999999999999999")) fails :too_large
  expect amount(each("1/7", "1/3 g", "0.001 ml")) fails :too_fine
}

test "scaling rounds to what a cook can measure" {
  expect amount("100 g").scaled(3, 4).text() == "133 g"
  expect amount("500 ml").scaled(3, 2).text() == "335 ml"
  expect amount("3").scaled(4, 2).text() == "1 1/2"
  expect amount("1 tbsp").scaled(4, 1).text() == "3/4 tsp"
  expect amount("1 pinch").scaled(12, 1).text() == "1 pinch"
  expect amount("333 g").scaled(2, 6).text() == "999 g"
}

test "the least amounts are rounded to the finest measure, which may be more than a twentieth out" {
  expect amount("0.01 g").scaled(2, 3).text() == "0.02 g"
  expect amount("0.01 g").scaled(1000, 1).text() == "0.01 g"
  expect amount("1/8 tsp").scaled(1000, 1).text() == "1/8 tsp"
  expect amount("1").scaled(1000, 1).text() == "1/4"
  expect amount("100 kg").scaled(999, 1000).text() == "100.1 kg"
}

test "whole items go to the nearest whole number, halves up, and never to none" {
  expect [1, 4, 5, 6, 7].map(to => amount("3").scaled_whole(4, to).text())
    == ["1", "3", "4", "5", "5"]
  expect amount("1").scaled_whole(1000, 1).text() == "1"
  expect amount("100000").scaled_whole(1, 1000).text() == "100000000"
}

type Hundredths = Int where 1 <= it <= 10_000_000

test "a scaled amount is close to the exact one" (
  measure: Measure,
  written: Hundredths,
  from: Servings,
  to: Servings,
) {
  exact = F64(written) / 100.0 * F64(to) / F64(from)
  scaled = F64(Amount { measure, ticks: written * 12 }.scaled(from, to).ticks) / 1200.0
  (share, least) = match measure {
    :mass | :volume => (0.05, 0.01)
    :spoons => (0.125, 0.125)
    :count => (0.125, 0.25)
    :pinches => (0.0, 1.0)
  }

  expect (scaled - exact).abs() <= max(exact * share, least) + 0.000001
}

fn split_text(text: Str, batches: Int) -> Text? {
  (try amount(text).split(batches)).map(part => part.text()).join(", ")
}

test "an amount is split into parts that can be measured, or not at all" {
  expect split_text("100 g", 3) == "34 g, 33 g, 33 g"
  expect split_text("1003 g", 2) == "502 g, 501 g"
  expect split_text("19 g", 4) == "5 g, 5 g, 4.5 g, 4.5 g"
  expect split_text("5", 2) == "2 1/2, 2 1/2"
  expect split_text("1 tbsp", 3) == "1 tsp, 1 tsp, 1 tsp"
  expect split_text("1 pinch", 2) is none
  expect split_text("1", 3) is none
}
