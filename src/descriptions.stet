// Works out what each mixture could be called, and which words are true of it.
import ./amounts
import ./english
import ./jobs { Job, Share, Use }
import ./phrases { Phrase, Thing, keys_of }
import ./recipe { Role }
import ./verbs { Verb }

// An ingredient that a mixture could be named after, as in "onion mixture" or "fried onions".
data Feature { singular: Text, noun: Text }

// A mixture isn't named after anything further down its list than this.
const max_features = 3

pub type Description {
  features: List<Feature>,  // Most prominent first.
  is_seasoning: Bool,       // It has only spoonfuls and pinches.
  state: Text = "",         // What was last done to it, such as "fried".
  // Every such word that's true of all of it. Cooled eggs may be boiled eggs too.
  states: Set<Text> = Set(),
  name: Text? = none,
  // The name was given to this mixture, and not to one that it came from.
  is_name_new: Bool = false,
  ingredients: Set<Text>,
}

fn describe_input(input: Use, of_run: Share, earlier: Map<Int, Description>) -> Description {
  match input.part {
    :mixture(id, _) => earlier[id]
    :ingredient(ingredient) => {
      amount = ingredient.amount

      // The noun is for what goes into all the batches.
      is_plural = i128(amount.ticks) * of_run.denominator > amounts.one * of_run.numerator
      noun = ingredient.noun_for(is_plural)
      Description {
        features: [Feature { singular: english.singular(ingredient.name), noun }],
        is_seasoning: amount.measure is :spoons | :pinches,
        ingredients: Set.of([english.singular(ingredient.key)]),
      }
    }
  }
}

// Whether an input can be called "grated", or whatever the verb makes it, afterwards.
fn takes_state(verb: Verb, role: Role) -> Bool {
  not verb.participle.is_empty() and not (role.is_target and verb.spares_target())
}

// Cooking outweighs what came before it, so fried onions aren't taken for the chopped onions.
fn states_after(verb: Verb, role: Role, input: Description) -> Set<Text> {
  if not takes_state(verb, role) { return input.states }
  var states = if verb.style.is_heated() { Set<Text>() } else { copy input.states }
  states.add(verb.participle)
  states
}

// Describes what a job makes, given the descriptions of the mixtures that it uses.
pub fn describe(job: Job, earlier: Map<Int, Description>) -> Description {
  inputs = job.inputs.map(input => (input.role, describe_input(input, job.share_of_run, earlier)))
  var all_ingredients = Set<Text>()
  for (_, input) in inputs { all_ingredients.add_all(input.ingredients) }

  // The inputs that the result is known by, with any target first. Otherwise they're in the order
  // of the printed sentence, since that's all that tells a cook whose name the result takes.
  principal = inputs
    .filter(((role, _)) => not role.is_accessory)
    .sorted_by(((role, _)) => (not role.is_target, Int(role)))
  is_seasoning = principal.all(((_, input)) => input.is_seasoning)
  leading = principal.filter(((_, input)) => is_seasoning or not input.is_seasoning)
  (first_role, first) = leading[0]

  var features = List<Feature>()
  for (_, input) in leading {
    for feature in input.features {
      is_new = features.all(other => other.singular != feature.singular)
      if is_new and features.size < max_features { features.push(feature) }
    }
  }

  verb = job.instruction.verb
  var states = states_after(verb, first_role, first)
  for (role, input) in leading[1..] {
    states = states.intersection(states_after(verb, role, input))
  }

  // Fried onions with salt stirred in are still the fried onions, and a sauce with cream stirred in
  // is still the sauce.
  Description {
    features,
    is_seasoning,
    state: if takes_state(verb, first_role) {
      verb.participle
    } else if leading.size == 1 {
      first.state
    } else {
      ""
    },
    states,
    name: job.instruction.name
      else if leading.size == 1 or first_role.is_target { first.name } else { none },
    is_name_new: job.instruction.name is not none,
    ingredients: all_ingredients,
  }
}

// Puts the state before a noun, unless it's already there, as it is in "chopped tomatoes".
fn Description.in_state(self, noun: Str) -> Text {
  if @state.is_empty() or noun.words().has(@state) { noun } else { "{@state} {noun}" }
}

fn Description.wordings(self) -> List<Text> {
  var wordings = List<Text>()
  if @name is some(name) {
    if @is_name_new { wordings.push(name) }
    wordings.push(@in_state(name))
  }

  is_blend = @ingredients.size > 1
  if not is_blend or (@features.size == 1 and not @state.is_empty()) {
    wordings.push(@in_state(@features[0].noun))
  }

  if is_blend {
    plain = @features.map(feature => "{feature.singular} mixture")
    wordings.push(plain[0])
    wordings.push(@in_state(plain[0]))
    wordings.extend(plain[1..])
    for feature in @features[1..] {
      wordings.push("{@features[0].singular} and {feature.singular} mixture")
    }
  }

  wordings
}

// The editor's new name for this mixture, if a cook has to be told it. Nobody needs telling that
// whipped double cream is "the cream".
pub fn Description.name_to_introduce(self) -> Text? {
  if not @is_name_new { return none }
  name = try @name
  is_obvious =
    @ingredients.size == 1 and Set.of(keys_of(@features[0].noun)).has_all(Set.of(keys_of(name)))
  if is_obvious { none } else { name }
}

pub fn Description.thing(self, id: Int, step: Int) -> Thing {
  var vocabulary = @states.union(Set.of(keys_of(@name else "")))
  for ingredient in @ingredients { vocabulary.extend(keys_of(ingredient)) }
  if @ingredients.size > 1 { vocabulary.extend(keys_of("and mixture")) }

  // A few odd nouns don't come back to the same singular from their plural.
  phrases = @wordings().map(wording => Phrase(wording))
  vocabulary.extend(keys_of(phrases[0].text))
  Thing { id, step, vocabulary, phrases }
}
