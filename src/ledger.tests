const two_halves: List<Whole> = [Whole { batches: 2, parts: 2 }, Whole { batches: 1, parts: 0 }]

test "a mixture can't be used until its last batch is ready" {
  expect is_in_order([:made(0), :made(0), :used(0, 2)], two_halves)
  expect not is_in_order([:made(0), :used(0, 1), :made(0)], two_halves)
}

test "a mixture can't be left over, or used twice" {
  expect is_all_used([:used(0, 1), :used(0, 1)], two_halves)
  expect not is_all_used([:used(0, 1)], two_halves)
  expect not is_all_used([:used(0, 1), :used(0, 2)], two_halves)
}

fn can_refill(between: List<Event>, mixture: Int, is_stored: Bool) -> Bool {
  var events: List<Event> = [:put(0, 0, false)]
  events.extend(between)
  events.push(:put(0, mixture, is_stored))
  keeps_vessels_apart(events, two_halves, 2)
}

test "a vessel is free once it's emptied or its mixture is used up" {
  expect can_refill([:emptied(0)], 1, false)
  expect can_refill([:used(0, 2)], 1, false)
  expect not can_refill([:used(0, 1)], 1, false)
  expect not can_refill([:emptied(1)], 1, false)
}

test "a second batch can be stored with the first, but not cooked on top of it" {
  expect can_refill([], 0, true)
  expect not can_refill([], 0, false)
  expect not can_refill([], 1, true)
}
