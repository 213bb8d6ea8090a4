import ./amounts { one }

fn split_text(text: Str, portions: Int, batches: Int) -> Text? {
  parts = try Batching { portions, batches }.split(amounts.parse(text.words().list()).0)
  parts.map(part => part.text()).join(", ")
}

test "an amount follows the portions exactly if it can be measured that way" {
  expect split_text("7", 7, 3) == "3, 2, 2"
  expect split_text("35 g", 7, 3) == "15 g, 10 g, 10 g"
  expect split_text("510 g", 5, 2) == "306 g, 204 g"
  expect split_text("3 pinches", 3, 2) == "2 pinches, 1 pinch"
  expect split_text("2 pinches", 6, 2) == "1 pinch, 1 pinch"
}

test "otherwise it's rounded, if that's within a quarter for each portion" {
  expect split_text("40 g", 7, 3) == "17 g, 12 g, 11 g"
  expect split_text("1 tsp", 3, 2) == "5/8 tsp, 3/8 tsp"
  expect split_text("2 pinches", 9, 2) == "1 pinch, 1 pinch"
  expect split_text("2 pinches", 7, 2) is none
  expect split_text("1 tsp", 7, 3) is none
  expect split_text("1 pinch", 3, 2) is none
}

test "the largest amounts and numbers of portions don't overflow" {
  amount = Amount { measure: :count, ticks: 100_000_000 * one - 1 }
  expect Batching { portions: 999_999_999_999, batches: 2 }.split(amount) is not none
}

// Whether any way of counting out the pinches is fair. Batches of one size get as near the same as
// they can.
fn can_be_fair(pinches: Int, sizes: [Int]) -> Bool {
  larger = sizes.count(size => size == sizes[0])
  any first in 0..=pinches {
    rates = List.filled_by(sizes.size, at => {
      part = if at < larger {
        (first + at) / larger
      } else {
        (pinches - first + at - larger) / (sizes.size - larger)
      }

      part * sizes[0] * sizes[sizes.size - 1] / sizes[at]
    })

    rates.all(a => rates.all(b => 4 * a <= 5 * b))
  }
}

test "an amount is too small only if there's no fair way to split it" {
  for batches in 2..=5 {
    for portions in batches..=24 {
      batching = Batching { portions, batches }
      if batching.is_even() { continue }
      sizes = List.filled_by(batches, batch => batching.portions_in(batch))
      for pinches in 1..=40 {
        parts = batching.split(Amount { measure: :pinches, ticks: pinches * one })
        expect (parts is not none) == can_be_fair(pinches, sizes)
      }
    }
  }
}
