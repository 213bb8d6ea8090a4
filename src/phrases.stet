// Chooses a phrase for a mixture that a cook couldn't take to mean any other.
//
// It isn't enough for two mixtures to get different names. If both have egg in them, then "the egg
// mixture" is unclear even when the other is never called that. So each thing has a vocabulary of
// all the words that are true of it, and a phrase fits whatever has all of its words.
import ./english

// The words of a text, in a form that ignores case and number.
pub fn keys_of(text: Str) -> List<Text> {
  english.key(text).words().map(word => english.singular_word(word))
}

// If there's a step, the phrase goes on to say that the mixture is from that step.
pub type Phrase { pub readonly text: Text, keys: List<Text>, pub readonly step: Int? = none }

pub fn Phrase.new(text: Str) -> Phrase { Phrase { text, keys: keys_of(text) } }

// A mixture that's in the kitchen now. `step` made it, or its first batch, and `phrases` are what
// it could be called, best first.
pub data Thing { id: Int, step: Int, vocabulary: Set<Text>, phrases: List<Phrase> }

// Every word of the phrase is true of the thing, and so is its step, if it names one.
spec fn Phrase.could_mean(self, thing: Thing) -> Bool {
  (@step else thing.step) == thing.step and every key in @keys { thing.vocabulary.has(key) }
}

fn Phrase.fits(self, thing: Thing) -> Bool {
  claim result == @could_mean(thing)

  (@step is none or @step == thing.step) and @keys.all(key => thing.vocabulary.has(key))
}

// All the mixtures that have been started and not used up.
pub type Scene { things: List<Thing> = [] }
  claim every later in 0..@things.size, earlier in 0..later {
    @things[earlier].step < @things[later].step
  }

pub fn Scene.new() -> Scene { Scene {} }

pub fn Scene.add(edit self, take thing: Thing) {
  require @things.last() is none or @things[@things.size - 1].step < thing.step
  claim identical(@things, old @things + [old thing])

  @things.push(thing)
}

fn Scene.position(self, id: Int) -> Size {
  @things.find_where(thing => thing.id == id)
    else panic("a mixture is in the scene until it's used up")
}

pub fn Scene.remove(edit self, id: Int) {
  // Nothing else is forgotten, which would let a phrase fit it unnoticed.
  claim any at, thing in old @things {
    thing.id == id and identical(@things, (old @things).without(at))
  }

  _ = @things.remove(@position(id))
}

fn Scene.fits_another(self, phrase: Phrase, meant: Size) -> Bool {
  claim result == any other in 0..@things.size { other != meant and phrase.fits(@things[other]) }

  for other, thing in @things {
    if other != meant and phrase.fits(thing) { return true }
  }

  false
}

pub fn Scene.phrase_for(self, id: Int) -> Phrase {
  // The phrase fits the mixture that's meant, and nothing else in the kitchen.
  claim every at, thing in @things { result.could_mean(thing) == (at == @position(id)) }
  claim @things[@position(id)].id == id

  meant = @position(id)
  thing = @things[meant]
  for phrase in thing.phrases {
    if phrase.fits(thing) and not @fits_another(phrase, meant) { return phrase }
  }

  // A step starts only one mixture, so naming the step is never unclear.
  best = thing.phrases.first_where(phrase => phrase.fits(thing))
    else panic("every mixture has a description")
  Phrase { ..best, step: thing.step }
}
