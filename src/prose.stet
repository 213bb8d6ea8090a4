// Text that keeps its amounts as values until it's printed. The ingredient list is added up from
// these, so it can't be added up from anything but what the steps say.
import ./ingredients { Ingredient }
import ./shopping { Item, ticks_of, total_of }

// An implied amount isn't printed. A "Repeat" step calls for it, by pointing to a step that has it.
type Piece = words(Text) | amount(Ingredient) | implied(Ingredient)

pub type Prose { pieces: List<Piece> = [] }

pub fn Prose.new() -> Prose { Prose {} }

// How much of an item the text calls for.
pub spec fn Prose.total(self, item: Item) -> Int {
  @pieces.sum(piece => if piece is :amount(ingredient) | :implied(ingredient) {
    ticks_of(ingredient, item)
  } else {
    0
  })
}

pub fn Prose.add_words(edit self, take words: Text) {
  claim every item: Item { @total(item) == (old self).total(item) }

  @pieces.push(:words(words))
}

pub fn Prose.add_amount(edit self, take ingredient: Ingredient) {
  claim every item: Item {
    @total(item) == (old self).total(item) + ticks_of(old ingredient, item)
  }

  @pieces.push(:amount(ingredient))
}

pub fn Prose.imply_amount(edit self, take ingredient: Ingredient) {
  claim every item: Item {
    @total(item) == (old self).total(item) + ticks_of(old ingredient, item)
  }

  @pieces.push(:implied(ingredient))
}

pub fn Prose.append(edit self, take other: Prose) {
  claim every item: Item {
    @total(item) == (old self).total(item) + (old other).total(item)
  }

  @pieces.append(take other.pieces)
}

pub fn Prose.amounts(self) -> List<Ingredient> {
  claim every item: Item { total_of(result, item) == @total(item) }

  var found = List<Ingredient>()
  for piece in @pieces {
    if piece is :amount(ingredient) | :implied(ingredient) { found.push(ingredient) }
  }

  found
}

// Sizes are shown for the ingredients whose keys are in `sized`.
pub fn Prose.text(self, sized: Set<Text>) -> Text {
  var text = ""
  for piece in @pieces {
    match piece {
      :words(words) => text.add(words)
      :amount(ingredient) if sized.has(ingredient.key) => text.add(ingredient.text_with_size())
      :amount(ingredient) => text.add(ingredient.text())
      :implied(_) => {}
    }
  }

  text
}
