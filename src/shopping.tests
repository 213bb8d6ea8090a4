import ./source { Line }

fn list_of(written: [Str]) -> List<Text> {
  list(written.map(text => ingredients.parse(Line { number: 1, indent: 0, text }, text)))
    .map(entry => entry.text())
}

test "an ingredient is added up however it's spelled" {
  expect list_of(["1 onion", "600 g flour", "1/2 Onions", "0.5 kg flour", "2 tsp oil", "1 tsp oil"])
    == ["1 1/2 onions, divided", "1.1 kg flour, divided", "1 tbsp oil, divided"]
}

test "weights and spoonfuls aren't mixed up" {
  expect list_of(["50 g butter", "1 tbsp butter"]) == ["50 g butter", "1 tbsp butter"]
}

test "pepper and peppers are different things to buy" {
  expect list_of(["5 g pepper", "300 g peppers"]) == ["5 g pepper", "300 g peppers"]
}
