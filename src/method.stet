// Writes a plan's steps as numbered sentences.
import ./descriptions { Description }
import ./english
import ./equipment { Equipment }
import ./jobs { Job, Share }
import ./phrases { Scene }
import ./plan { Plan }
import ./prose { Prose }
import ./recipe { Role }
import ./repeats { Repeat, are_faithful }
import ./scaling { ticks_in }
import ./schedule { Step }
import ./shelf { Placement }
import ./shopping { Item }
import ./step_facts { StepFacts, Taking }
import ./whole_counts

// Each step begins with a line break.
pub data Method { prose: Prose = Prose(), step_count: Int = 0 }

// A wait that's in progress, and the number of the step that began it.
data Wait { job: Int, step: Int, due: Int }

// What was last put in a vessel, and the steps that made those batches of it.
data Filling { mixture: Int, made_in: List<Int> }

type Writer {
  plan: read Plan,
  equipment: read Equipment,
  repeats: read Map<Int, Repeat>,  // By job, for those that a "Repeat" step points to or replaces.
  facts: [StepFacts],  // By job.
  descriptions: Map<Int, Description> = Map(),  // Of the mixtures that are in the scene.
  made_in: List<List<Int>>,  // For each mixture, the steps that have made it so far.
  fillings: Map<Int, Filling> = Map(),  // By vessel.
  scene: Scene,
  waits: List<Wait> = [],
  previous: Step? = none,
  first_number: Int,
  method: Method = Method {},
}

fn Writer.next_number(self) -> Int { @first_number + @method.step_count }

// What a mention says, if it has to, of where its batches come from.
type Origin = steps([Int]) | batch_before

fn Origin.text(self) -> Text {
  :steps(numbers) = self else return "the batch before"
  steps = numbers.map(number => "{number}")
  "{if steps.size == 1 { "step" } else { "steps" }} {english.series(steps)}"
}

fn Writer.mention(self, id: Int, origin: Origin, is_reserved: Bool = false) -> Text {
  phrase = @scene.phrase_for(id)
  var notes = List<Text>()
  if phrase.step is not none { notes.push("from {origin.text()}") }
  if is_reserved { notes.push("reserve the rest") }
  if notes.is_empty() { "the {phrase.text}" } else { "the {phrase.text} ({notes.join("; ")})" }
}

// How many a share is, if it's whole items of one sort and the mixture is called by their name.
fn Writer.number_taken(self, id: Int, share: Share) -> Int? {
  [(item, count)] = whole_counts.in_part(:mixture(id, share), @plan.work.mixtures) else return none
  if english.ends_in_plural(@scene.phrase_for(id).text, item.key) { count } else { none }
}

// A fraction is always of the whole mixture, and not of what's left.
fn Writer.use_mixture(self, taking: Taking, share: Share) -> Text {
  id = taking.mixture
  made_in = @made_in[id]
  if not taking.is_last {
    how_much = if @number_taken(id, share) is some(count) {
      "{count}"
    } else {
      english.fraction(share.numerator, share.denominator, not taking.is_first)
    }

    return "{how_much} of {@mention(id, :steps(made_in), taking.is_reserved)}"
  }

  extent = if not taking.is_first { "the rest of " } else if made_in.size > 1 { "all " } else { "" }

  "{extent}{@mention(id, :steps(made_in))}"
}

// Words the inputs that have one role, as in " with 1 tsp salt and the chopped parsley".
fn Writer.use_role(self, job: Job, facts: StepFacts, role: Role, edit prose: Prose) {
  claim every item: Item {
    prose.total(item)
      == (old prose).total(item)
        + job.inputs.sum(input => if input.role == role { ticks_in(input, item) } else { 0 })
  }

  count = job.inputs.count(input => input.role == role)
  if count == 0 { return }
  prose.add_words(if role == :main { " " } else { " {role.word} " })
  var worded = 0
  for at, input in job.inputs {
    invariant every item: Item {
      prose.total(item)
        == (old prose).total(item)
          + job.inputs[..at].sum(done => if done.role == role { ticks_in(done, item) } else { 0 })
    }

    if input.role != role { continue }
    prose.add_words(english.separator(worded, count))
    worded += 1
    match input.part {
      :ingredient(ingredient) => prose.add_amount(ingredient)
      :mixture(_, share) => prose.add_words(@use_mixture(facts.takings[at], share))
    }
  }
}

// Words what goes into a job, as in " the whipped cream into the chocolate mixture".
fn Writer.use_inputs(self, job: Job, facts: StepFacts) -> Prose {
  claim every item: Item {
    result.total(item) == job.inputs.sum(input => ticks_in(input, item))
  }

  var prose = Prose()
  for at, role in Role.all {
    invariant every item: Item {
      prose.total(item)
        == job.inputs.sum(input => if Int(input.role) < at { ticks_in(input, item) } else { 0 })
    }

    @use_role(job, facts, role, edit prose)
  }

  prose
}

// "Stir the cream into the sauce" and "Bake the dough" needn't say where, if it stays where it is.
fn Writer.is_place_obvious(self, index: Int) -> Bool {
  job = @plan.work.jobs[index]
  if job.site is not :same_vessel { return false }

  // "Simmer the meatballs in the sauce" would send the cook to the sauce's pan.
  if job.inputs.any(input => input.role == :medium and input.part is :mixture(_, _)) {
    return false
  }

  host = job.inputs.first_where(
    input => input.part is :mixture(id, _) and id == @plan.work.jobs[index - 1].makes
  ) else panic("a job in the same vessel uses what's there")

  // In "onto the puree over the custard", either could be the one that stays.
  alike = job.inputs.count(input => {
    if host.role.is_target { input.role.is_target } else { input.role == host.role }
  })

  not host.role.is_accessory and alike == 1
}

// The part of a job's sentence that comes before its inputs.
fn Writer.opening(self, index: Int, placement: Placement?) -> Text {
  job = @plan.work.jobs[index]
  instruction = job.instruction
  var sentence = ""
  if placement is some(place) and not @is_place_obvious(index) {
    sentence += "{@equipment.location(place.vessel)}, "
  }

  if instruction.manner is some(manner) { sentence += "{manner} " }
  "{sentence}{instruction.verb.name}{if instruction.verb == :measure { " out" } else { "" }}"
}

// The part of a job's sentence that comes after its inputs.
fn Writer.closing(self, job: Job) -> Text {
  instruction = job.instruction
  var sentence = ""
  if instruction.celsius is some(celsius) { sentence += " at {celsius}°C" }
  if instruction.seconds is some(seconds) { sentence += " for {english.duration(seconds)}" }
  if instruction.until is some(until) {
    sentence += "{if instruction.seconds is none { "" } else { "," }} until {until}"
  }

  if @descriptions[job.makes].name_to_introduce() is some(name) {
    sentence += ", to make the {name}"
  }

  if job.batches > 1 { sentence += " (batch {job.batch + 1} of {job.batches})" }
  sentence
}

fn keep_cold(what: Str) -> Text { "keep {what} in the fridge until it's needed" }

// The emptying and washing that make a vessel ready for a job.
fn Writer.chores(self, index: Int, place: Placement) -> List<Text> {
  var sentences = List<Text>()
  if place.clearing is some(clearing) {
    if clearing.to is :vessel(to, true) { sentences.push("wash {@equipment.name(to)}") }
    (destination, once_there): (Text, Text) = match clearing.to {
      :vessel(to, _) => (@equipment.name(to), @equipment.name(to))
      :rack => ("a wire rack", "the wire rack")
      :serving_dish => ("a serving dish", "the serving dish")
    }

    // Each time that a step is repeated, another step has filled the pan.
    origin: Origin = if @repeats.get(index)?.original == index {
      :batch_before
    } else {
      :steps(@fillings[place.vessel].made_in)
    }

    moved = @mention(clearing.mixture, origin)
    sentences.push("move {moved} from {@equipment.name(place.vessel)} to {destination}")
    if @facts[index].keeping.moved { sentences.push(keep_cold(once_there)) }
  }

  if place.needs_washing { sentences.push("wash {@equipment.name(place.vessel)}") }
  sentences
}

// Records that a step made a mixture in a vessel, and where the vessel's old contents went.
fn fill(edit fillings: Map<Int, Filling>, place: Placement, mixture: Int, step: Int) {
  if place.clearing?.to is some(:vessel(to, _)) {
    var moved = fillings[place.vessel]
    if fillings.get(to) is some(there) and there.mixture == moved.mixture {
      moved.made_in = (there.made_in + moved.made_in).sorted()
      moved.made_in.dedup()
    }

    fillings[to] = moved
  }

  fillings[place.vessel] = Filling { mixture, made_in: [step] }
}

// Says when a step is done, if that isn't simply after the one before.
fn Writer.timing(self, step: Step) -> Text {
  previous = @previous else return ""
  soonest = @waits.min_by(wait => wait.due)
  if step.start > previous.end {
    wait = soonest else return "once the oven is hot, "
    left = english.duration((wait.due - step.start).round_up(60))
    return "about {left} before the time in step {wait.step} is up, "
  }

  if previous.action is :cook(job, _) and @waits.last()?.job == job { "meanwhile, " } else { "" }
}

// The last sentence goes on with `ending`.
fn Writer.add_step(edit self, timing: Str, sentences: [Text], take ending: Prose = Prose()) {
  claim every item: Item {
    @method.prose.total(item) == (old @method.prose).total(item) + (old ending).total(item)
  }

  var all = copy sentences
  all[0] = "{timing}{all[0]}"
  text = all.map(sentence => english.capitalized(sentence)).join(". ")
  @method.prose.add_words("\n{@next_number()}. {text}")
  @method.prose.append(ending)
  @method.prose.add_words(".")
  @method.step_count += 1
}

fn Writer.cook(edit self, step: Step, index: Int, placement: Placement?) {
  claim 0 <= index < @plan.work.jobs.size
  claim every item: Item {
    @method.prose.total(item)
      == (old @method.prose).total(item)
        + @plan.work.jobs[index].inputs.sum(input => ticks_in(input, item))
  }

  job = @plan.work.jobs[index]
  if not @descriptions.has(job.makes) {
    @descriptions[job.makes] = descriptions.describe(job, @descriptions)
  }

  var sentences = if placement is some(place) { @chores(index, place) } else { [] }
  sentences.push(@opening(index, placement))
  var ending = @use_inputs(job, @facts[index])
  ending.add_words(@closing(job))
  number = @next_number()
  @add_step(@timing(step), sentences, ending)

  // Only now does the scene change, so that no input is named as if another were already gone.
  @record(step, index, placement, number)
}

// The first batch that's replaced writes the "Repeat" step, and the others share its number.
fn Writer.repeat(edit self, step: Step, index: Int, placement: Placement?, repeat: Repeat) {
  claim every item: Item {
    @method.prose.total(item)
      == (old @method.prose).total(item)
        + @plan.work.jobs[repeat.original].inputs.sum(input => ticks_in(input, item))
  }

  if @plan.work.jobs[index].batch == repeat.first_batch {
    link = if repeat.last_batch == repeat.first_batch + 1 { "and" } else { "to" }
    batches = "{repeat.first_batch + 1} {link} {repeat.last_batch + 1}"
    @add_step("", ["repeat step {@next_number() - 1} for batches {batches}"])
  }

  // The list is added up from what the cook is told, which is to use the original's amounts.
  for input in @plan.work.jobs[repeat.original].inputs {
    if input.part is :ingredient(ingredient) { @method.prose.imply_amount(ingredient) }
  }

  @record(step, index, placement, @next_number() - 1)
}

// Records what a job has used up, made and left waiting, in the step that has this number.
fn Writer.record(edit self, step: Step, index: Int, placement: Placement?, number: Int) {
  job = @plan.work.jobs[index]
  for _, taking in @facts[index].takings {
    if not taking.is_last { continue }
    @scene.remove(taking.mixture)
    _ = @descriptions.swap_remove(taking.mixture)
  }

  if @made_in[job.makes].is_empty() {
    @scene.add(@descriptions[job.makes].thing(job.makes, number))
  }

  if @made_in[job.makes].last() != number { @made_in[job.makes].push(number) }
  if placement is some(place) { fill(edit @fillings, place, job.makes, number) }
  if job.wait_seconds() > 0 {
    @waits.push(Wait { job: index, step: number, due: step.end + job.wait_seconds() })
  }
}

fn Writer.end_wait(edit self, index: Int, vessel: Int) {
  wait =
    @waits.remove(@waits.find_where(wait => wait.job == index) else panic("the wait has begun"))

  // The step that's repeated says how its wait ends.
  if @repeats.get(index) is some(repeat) and repeat.replaces(index) { return }

  name = @equipment.name(vessel)
  action: Text? = match @plan.work.jobs[index].instruction.verb.style.station {
    :hob => "take {name} off the heat"
    :oven => "take {name} out of the oven"
    :fridge if @facts[index].keeping.made => keep_cold(name)
    :fridge => "take {name} out of the fridge"
    :worktop => none
  }

  if @facts[index].ends_own_wait {
    if action is some(text) { @method.prose.add_words(" Then {text}.") }
  } else if action is some(text) {
    @add_step("when the time in step {wait.step} is up, ", [text])
  } else {
    @add_step("", ["wait until the time in step {wait.step} is up"])
  }
}

pub fn write(
  plan: Plan,
  equipment: Equipment,
  facts: [StepFacts],
  repeats: Map<Int, Repeat>,
  first_number: Int,
) -> Method {
  proved require are_faithful(repeats, plan.work.jobs)

  // The sentences call for exactly the amounts that the plan's steps use.
  claim every item: Item {
    result.prose.total(item) == scaling.total_used(plan.work.jobs, plan.steps, item)
  }

  var writer = Writer {
    plan,
    equipment,
    repeats,
    facts,
    made_in: List.filled(plan.work.mixtures.size, []),
    scene: Scene(),
    first_number,
  }

  for step in plan.steps {
    invariant identical(writer.plan, plan)

    match step.action {
      :cook(index, placement) if repeats.get(index) is some(repeat) and repeat.replaces(index) =>
        writer.repeat(step, index, placement, repeat)
      :cook(index, placement) => writer.cook(step, index, placement)
      :end_wait(index, vessel) => writer.end_wait(index, vessel)
      :heat_oven(celsius) => writer.add_step(writer.timing(step), ["heat the oven to {celsius}°C"])
      // This ends the step that took the last dish out.
      :turn_oven_off => writer.method.prose.add_words(" Turn the oven off.")
    }

    writer.previous = step
  }

  take writer.method
}
