test "the cook is free during just the verbs that README.md says are left alone" {
  expect Verb.all.filter(verb => verb.style.waits).map(verb => verb.name).join(", ")
    == "simmer, poach, boil, bake, roast, chill, marinate, rest, cool, soak"
}
