import ./source { Line }

fn list_of(written: [Str]) -> List<Text> {
  list(written.map(text => ingredients.parse(Line { number: 1, indent: 0, text }, text)))
    .map(entry => entry.text())
}

test "an ingredient is added up however it's spelled" {
  expect list_of(["1 onion", "600 g flour", "1/2 Onions", "0.5 kg flour", "2 tsp oil", "1 tsp oil"])
    == ["1 1/2 onions, divided", "1.1 kg flour, divided", "1 tbsp oil, divided"]
}

test "weights and spoonfuls aren't mixed up" {
  expect list_of(["50 g butter", "1 tbsp butter"]) == ["50 g butter", "1 tbsp butter"]
}

test "pepper and peppers are different things to buy" {
  expect list_of(["5 g pepper", "300 g peppers"]) == ["5 g pepper", "300 g peppers"]
}

test "items add up only if they're given the same size, or neither is given one" {
  expect list_of(["1 onion (200 g each)", "1 onion (0.2 kg each)", "1 onion (200 ml each)"])
    == ["2 onions (200 g each), divided", "1 onion (200 ml)"]
  expect list_of(["1 onion", "1 onion (150 g each)"]) == ["1 onion", "1 onion (150 g)"]
}

test "a size is given exactly, and is of each unless the total is just one" {
  expect list_of(["1/2 ham (1234.56 g each)"]) == ["1/2 ham (1234.56 g each)"]
  expect list_of(["1/2 melon (1500 ml each)", "1/2 melon (1.5 l each)"])
    == ["1 melon (1.5 l), divided"]
}
