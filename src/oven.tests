import ./expansion
import ./samples { for_two, home }

// Checks steps such as "0 heat 180, 600 in 0, 900 out 0, 900 off", each of which has its second.
// Dishes 0 and 1 are for 180°C, and dish 2 is for 200°C.
fn passes(script: Str) -> Bool {
  bakes = [180, 180, 200].map(celsius => "  bake at {celsius} C for 5 min: 1 apple")
  work = expansion.expand(for_two("serve\n{bakes.join("\n")}"), home(), 2)
  steps = script.split(',').map(text => {
    words = text.words().list()
    numbers = words.filter_map(word => word.to_int())
    Step {
      start: numbers[0],
      end: numbers[0],
      action: match words[1] {
        "heat" => :heat_oven(numbers[1])
        "in" => :cook(numbers[1], none)
        "out" => :end_wait(numbers[1], 0)
        else => :turn_oven_off
      },
    }
  })

  check(work.jobs, steps)
}

const first_bake = "0 heat 180, 600 in 0, 900 out 0"

test "food only goes into an oven that has had ten minutes at its temperature" {
  expect passes(first_bake)
  expect not passes(
    each(
      "600 in 0",
      "0 heat 180, 599 in 0",
      "0 heat 180, 600 in 2",
      "{first_bake}, 900 off, 9000 in 1",
    )
  )
}

test "the oven isn't turned off, up or down with food inside" {
  both_in = "0 heat 180, 600 in 0, 700 in 1, 900 out 0"
  expect passes("{both_in}, 1000 out 1, 1000 {each("off", "heat 200")}")
  expect not passes("{both_in}, 900 {each("off", "heat 200")}")
}

test "the oven is off for a gap of over an hour, and for no shorter one" {
  (celsius, dish) = each((180, 1), (200, 2))
  reheat = "3000 heat {celsius}"
  expect passes("{first_bake}, {reheat}, 4500 in {dish}")
  expect not passes("{first_bake}, {reheat}, 4501 in {dish}")
  expect passes("{first_bake}, 900 off, {reheat}, 4501 in {dish}")
  expect not passes("{first_bake}, 900 off, {reheat}, 4500 in {dish}")
}

test "an oven that still holds a dish isn't standing empty" {
  expect passes("0 heat 180, 600 in 0, 700 in 1, 900 out 0, 9000 in 0")
}
