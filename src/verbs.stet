// The operations that a recipe can use, and what each one asks of the cook and the kitchen.
import ./cookware { Kind }

pub type Station = worktop | hob | oven | fridge

// A family of verbs that are planned alike.
// - `waits`: the time that the recipe gives is waiting time, when the cook is free.
// - `adapts`: it can be done in whatever already holds the food.
pub table Style | station: Station | waits: Bool | needs_time: Bool | adapts: Bool {
  cutting       | :worktop         | false       | false            | false
  handling      | :worktop         | false       | false            | false
  mixing        | :worktop         | false       | false            | true
  layering      | :worktop         | false       | false            | false
  frying        | :hob             | false       | true             | false
  warming       | :hob             | false       | false            | false
  simmering     | :hob             | true        | true             | false
  boiling       | :hob             | true        | true             | false
  baking        | :oven            | true        | true             | false
  roasting      | :oven            | true        | true             | false
  chilling      | :fridge          | true        | true             | false
  resting       | :worktop         | true        | true             | true
}

// The cookware that suits a style, best first. It's empty for what's done on the worktop itself.
pub table kinds_for(style: Style) -> List<Kind> {
  :cutting or :handling  => []
  :mixing or :resting    => [:bowl]
  :layering or :baking   => [:baking_dish, :cake_tin, :baking_tray]
  :frying                => [:frying_pan, :saucepan]
  :warming or :simmering => [:saucepan, :frying_pan]
  :boiling               => [:saucepan]
  :roasting              => [:baking_tray, :baking_dish]
  :chilling              => [:bowl, :baking_dish, :cake_tin, :baking_tray]
}

// Whether a recipe may ask for this cookware by name.
pub fn Style.allows(self, kind: Kind) -> Bool {
  match @station {
    :hob => kind.suits_hob
    :oven => kind.suits_oven
    :worktop | :fridge => not kinds_for(self).is_empty()
  }
}

pub fn Style.is_heated(self) -> Bool { @station is :hob | :oven }

// A verb that only puts things together has no participle, since nobody says "the added onions".
// `minutes` is how long the cook's hands are busy, unless the recipe says.
pub table Verb | participle: Str | style: Style | minutes: Int | tool: Str {
  chop         | "chopped"       | :cutting     | 1            | "knife and board"
  slice        | "sliced"        | :cutting     | 1            | "knife and board"
  dice         | "diced"         | :cutting     | 2            | "knife and board"
  crush        | "crushed"       | :cutting     | 1            | "knife and board"
  grate        | "grated"        | :cutting     | 1            | "grater"
  peel         | "peeled"        | :cutting     | 1            | "peeler"
  measure      | "measured"      | :handling    | 1            | ""
  roll         | "rolled"        | :handling    | 3            | "rolling pin"
  shape        | "shaped"        | :handling    | 5            | ""
  serve        | ""              | :handling    | 1            | ""
  add          | ""              | :mixing      | 1            | ""
  mix          | ""              | :mixing      | 1            | ""
  stir         | ""              | :mixing      | 1            | ""
  toss         | ""              | :mixing      | 1            | ""
  season       | "seasoned"      | :mixing      | 1            | ""
  pour         | ""              | :mixing      | 1            | ""
  spread       | ""              | :mixing      | 1            | ""
  sprinkle     | ""              | :mixing      | 1            | ""
  top          | ""              | :mixing      | 1            | ""
  drain        | "drained"       | :mixing      | 1            | "colander"
  fold         | ""              | :mixing      | 2            | "spatula"
  whisk        | "whisked"       | :mixing      | 2            | "whisk"
  beat         | "beaten"        | :mixing      | 3            | "whisk"
  whip         | "whipped"       | :mixing      | 4            | "whisk"
  mash         | "mashed"        | :mixing      | 3            | "masher"
  blend        | "blended"       | :mixing      | 2            | "stick blender"
  rub          | "rubbed"        | :mixing      | 4            | ""
  knead        | "kneaded"       | :mixing      | 8            | ""
  layer        | "layered"       | :layering    | 4            | ""
  fry          | "fried"         | :frying      | 1            | ""
  brown        | "browned"       | :frying      | 1            | ""
  toast        | "toasted"       | :frying      | 1            | ""
  melt         | "melted"        | :warming     | 3            | ""
  heat         | "heated"        | :warming     | 3            | ""
  simmer       | "simmered"      | :simmering   | 1            | ""
  poach        | "poached"       | :simmering   | 1            | ""
  boil         | "boiled"        | :boiling     | 1            | ""
  bake         | "baked"         | :baking      | 1            | ""
  roast        | "roasted"       | :roasting    | 1            | ""
  chill        | "chilled"       | :chilling    | 1            | ""
  marinate     | "marinated"     | :chilling    | 1            | ""
  rest         | "rested"        | :resting     | 1            | ""
  cool         | "cooled"        | :resting     | 1            | ""
  soak         | "soaked"        | :resting     | 1            | ""
}

// Whisking milk into a sauce whisks the sauce, but grating cheese over it doesn't grate it.
pub fn Verb.spares_target(self) -> Bool { @style is :cutting | :handling or self is :melt | :drain }

// Whether the whole items in an input are no longer whole afterwards.
pub table breaks_up(verb: Verb, is_target: Bool) -> Bool {
  :chop or :slice or :dice or :crush or :grate or :melt | false => true
  :mix or :stir or :fold or :whisk or :beat or :whip | _ => true
  :mash or :blend or :knead or :roll or :shape | _ => true
  _ | _ => false
}

// Whether a cake could still be turned out onto a rack afterwards.
pub fn Verb.keeps_shape(self) -> Bool {
  @style is :cutting | :handling | :baking | :roasting
    or self is :season | :spread | :sprinkle | :top | :chill | :rest | :cool
}

// No verb sends a bowl to the hob or the oven.
claim every verb: Verb, kind: Kind {
  if verb.style.is_heated() and (verb.style.allows(kind) or kinds_for(verb.style).has(kind)) {
    kind != :bowl
  }
}
