fn Scene.make(edit self, step: Int, contents: Str, names: [Str]) {
  vocabulary = Set.of(keys_of("{contents} mixture"))
  @add(Thing { id: step, step, vocabulary, phrases: names.map(name => Phrase("{name} mixture")) })
}

test "a phrase is avoided while anything else fits it" {
  var scene = Scene()
  scene.make(1, "eggs milk", ["egg", "milk"])
  expect scene.phrase_for(1).text == "egg mixture"

  scene.make(2, "Sugar Egg yolks", ["sugar"])
  expect scene.phrase_for(1).text == "milk mixture"

  scene.remove(2)
  expect scene.phrase_for(1).text == "egg mixture"
}

test "twins are told apart by their steps" {
  var scene = Scene()
  scene.make(3, "eggs milk", ["egg", "milk"])
  scene.make(5, "eggs milk", ["egg", "milk"])
  expect scene.phrase_for(5) == Phrase { ..Phrase("egg mixture"), step: 5 }
}
