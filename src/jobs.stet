// Scales a recipe and splits its runs into batches. A job is one operation on one batch.
import ./amounts { Amount, Servings, one }
import ./cookware { Kind, Vessel }
import ./english
import ./ingredients { Ingredient }
import ./instruction { Instruction }
import ./portions { Batching }
import ./recipe { Operation, Recipe, Role }
import ./room
import ./runs { Run, Shortage }
import ./scaling
import ./shopping { Item }
import ./whole_counts

// Nobody would follow a longer method, and without a limit a tiny pan could use up all memory.
pub const max_jobs = 20_000

pub data TooLarge {}

// `written` is the share that the recipe asks for, in ticks, of which this is one batch's part.
pub data Share { numerator: Int, denominator: Int, written: Int = one }
  where 0 < numerator <= denominator

pub fn Share.part_of(self, total: Int) -> Int { Int(i128(total) * @numerator / @denominator) }

const all_of_it = Share { numerator: 1, denominator: 1 }

pub type Part = ingredient(Ingredient) | mixture(id: Int, share: Share)
pub data Use { role: Role, part: Part }

// Room in a pan, in ticks of a millilitre. The solids are what draining would leave.
pub data Bulk { volume: Size = 0, solids: Size = 0 }

pub type Site =
  | worktop
  | new_vessel(Kind)
  | same_vessel  // Where the job before it in the list was done.

pub data Job {
  line: Int,
  instruction: Instruction,
  run: Int,  // A run is known by its finished mixture.
  batch: Int = 0,
  batches: Int = 1,
  share_of_run: Share = all_of_it,
  site: Site = :worktop,
  inputs: List<Use>,
  load: Int = 0,         // The room that it takes while it's being done.
  bulk: Bulk = Bulk {},  // The room that its result takes.
  makes: Int,
}

// What jobs make. Partway through a run each batch is a mixture of its own, and at the end of the
// run they're one finished mixture.
pub data Mixture {
  jobs: List<Int> = [],
  bulk: Bulk = Bulk {},
  whole_items: Map<Item, Int> = Map(),  // How many of each it holds that aren't broken up.
  is_finished: Bool,
}

// Each job comes after those whose mixtures it uses.
pub data Work { jobs: List<Job> = [], mixtures: List<Mixture> = [] }

pub fn Job.wait_seconds(self) -> Int {
  if not @instruction.verb.style.waits { return 0 }
  @instruction.seconds else panic("a wait is given its time")
}

// A verb's usual time for cutting is for this much food.
const cutting_lot = 400 * one

pub fn Job.work_seconds(self) -> Int {
  // The planner and the timetable's check both go by this. If it were less than the time that the
  // step prints, a pan could burn with neither noticing.
  claim if @instruction.seconds is some(told) and not @instruction.verb.style.waits {
    result >= told
  }

  verb = @instruction.verb
  if not verb.style.waits and @instruction.seconds is some(seconds) { return seconds }
  verb.minutes * 60 * if verb.style == :cutting { 1 + @load / cutting_lot } else { 1 }
}

// The ids of the mixtures that it uses, once for each use.
pub fn Job.mixtures(self) -> List<Int> {
  @inputs.filter_map(input => if input.part is :mixture(id, _) { id } else { none })
}

// How many times each mixture is used.
pub fn Work.use_counts(self) -> List<Int> {
  var counts = List.filled(@mixtures.size, 0)
  for job in @jobs {
    for id in job.mixtures() { counts[id] += 1 }
  }

  counts
}

// For each job, the room that its vessel needs for it and for the rest of its batch.
pub fn Work.rooms(self) -> List<Int> {
  var rooms = @jobs.map(job => job.load)
  for index in reverse 1..@jobs.size {
    if @jobs[index].site is :same_vessel { rooms[index - 1] = max(rooms[index - 1], rooms[index]) }
  }

  rooms
}

fn Work.new_mixture(edit self, is_finished: Bool) -> Int {
  @mixtures.push(Mixture { is_finished })
  @mixtures.size - 1
}

// Adds a job, working out the room that it takes.
fn Work.add(edit self, take job: Job) {
  require job.bulk.volume == 0
  claim if succeeds {
    @jobs.last() is some(added)
      and added == Job { ..old job, load: added.load, bulk: added.bulk }
      and room.is_sized(added, old @mixtures)
      and @mixtures[added.makes].bulk.volume
        == (old @mixtures)[added.makes].bulk.volume + added.bulk.volume
  }

  room.measure(edit job, @mixtures)
  @mixtures[job.makes].jobs.push(@jobs.size)
  room.add(edit @mixtures[job.makes].bulk, job.bulk)
  whole_counts.pass_on(job, edit @mixtures)
  @jobs.push(job)
}

type Expander {
  recipe: read Recipe,
  servings: Servings,
  work: Work = Work {},
  results: Map<Int, Int> = Map(),  // The finished mixture of each run, by its last operation.
}

// Where each batch gets one of an operation's inputs.
type Supply = divided(parts: List<Part>) | left_in_vessel

// An operation of a run, with a supply for each of its inputs.
data Stage { operation: Int, supplies: List<Supply> }

fn share_of_run(batching: Batching, batch: Int) -> Share {
  if batching.is_even() { return Share { numerator: 1, denominator: batching.batches } }
  Share { numerator: batching.portions_in(batch), denominator: batching.portions }
}

fn shares_of(mixture: Int, written: Int, batching: Batching) -> List<Part> {
  List.filled_by(batching.batches, batch => {
    Share { numerator, denominator, .. } = share_of_run(batching, batch)
    Part.mixture(mixture, Share {
      numerator: written * numerator,
      denominator: one * denominator,
      written,
    })
  })
}

// Returns each batch's part of an ingredient. One that's too small to measure for each batch is
// measured out once, and then shared by eye.
fn Expander.divide(edit self, line: Int, written: Ingredient, batching: Batching) -> List<Part> {
  scaled = written.scaled(@recipe.servings, @servings)
  if batching.split(scaled.amount) is some(parts) {
    return parts.map(amount => Part.ingredient(Ingredient { ..scaled, amount }))
  }

  makes = @work.new_mixture(is_finished: true)
  inputs: List<Use> = [Use { role: :main, part: :ingredient(scaled) }]
  @work.add(Job { line, instruction: Instruction { verb: :measure }, run: makes, inputs, makes })
  shares_of(makes, one, batching)
}

fn Expander.stage_for(edit self, index: Int, batching: Batching) -> Stage {
  operation = @recipe.operations[index]
  var supplies = List<Supply>()
  for input in operation.inputs {
    supplies.push(match input.source {
      :ingredient(written) => :divided(@divide(operation.line, written, batching))
      :result(made_by, share) if @results.get(made_by) is some(id) =>
        :divided(shares_of(id, share, batching))
      :result(_, _) => :left_in_vessel
    })
  }

  Stage { operation: index, supplies }
}

// What goes into one batch at a stage, once the job for the stage before has been added.
fn Expander.inputs_at(self, stage: Stage, batch: Int) -> List<Use> {
  inputs = @recipe.operations[stage.operation].inputs
  List.filled_by(inputs.size, at => {
    part = match stage.supplies[at] {
      :divided(parts) => parts[batch]
      :left_in_vessel => Part.mixture(@work.jobs[@work.jobs.size - 1].makes, all_of_it)
    }

    Use { role: inputs[at].role, part }
  })
}

// Adds a run's jobs, and returns its finished mixture and the room that its fullest batch takes.
fn Expander.add_batches(edit self, run: Run, kind: Kind?, batching: Batching) -> (Int, Int) {
  batches = batching.batches
  if batches > (max_jobs - @work.jobs.size) / run.operations.size { fail TooLarge {} }
  var stages = List<Stage>()
  for index in run.operations { stages.push(@stage_for(index, batching)) }

  first_site: Site = if kind is some(needed) { :new_vessel(needed) } else { :worktop }
  first_job = @work.jobs.size
  finished = @work.new_mixture(is_finished: true)
  for batch in 0..batches {
    for at, stage in stages {
      operation = @recipe.operations[stage.operation]
      makes = if at == stages.size - 1 { finished } else { @work.new_mixture(is_finished: false) }
      @work.add(Job {
        line: operation.line,
        instruction: operation.instruction,
        run: finished,
        batch,
        batches,
        share_of_run: share_of_run(batching, batch),
        site: if at == 0 { first_site } else { :same_vessel },
        inputs: @inputs_at(stage, batch),
        makes,
      })
    }
  }

  fullest = @work.jobs[first_job..].map(job => job.load).max() else panic("a run has an operation")
  (finished, fullest)
}

// The most that one batch of a run can be in a kind of cookware.
fn batch_limit(recipe: Recipe, run: Run, kind: Kind, kitchen: [Vessel]) -> Int {
  largest = kitchen.filter(vessel => vessel.kind == kind).map(vessel => vessel.capacity).max()
    else panic("a run's cookware is in the kitchen")
  min(largest, run.batch_limit(recipe) else largest)
}

// The whole items that go into a run, with a count for each input that they come from.
fn Expander.whole_inputs(self, run: Run) -> List<(Item, Int)> {
  run.operations.flat_map(index => @recipe.operations[index].inputs.flat_map(input => {
    part = match input.source {
      :ingredient(written) => {
        if not written.is_whole { return [] }
        Part.ingredient(written.scaled(@recipe.servings, @servings))
      }
      :result(made_by, share) => {
        id = @results.get(made_by) else return []  // It's made in this run.
        shares_of(id, share, portions.equal_batches(1))[0]
      }
    }

    whole_counts.in_part(part, @work.mixtures)
  }))
}

// Adds a run in as many batches as it takes. Amounts don't always split evenly, so each number of
// batches is tried for real, and undone if one of them is too full. Returns the room that the
// fullest takes, or adds nothing and returns none if one portion is over the limit.
fn Expander.add_run(edit self, run: Run, kind: Kind? = none, limit: Int? = none) -> Int? {
  job_count = @work.jobs.size
  mixture_count = @work.mixtures.size
  portion_count = whole_counts.most_portions(@whole_inputs(run))
  var batching = Batching { portions: portion_count else 1, batches: 1 }
  loop {
    (finished, fullest) = @add_batches(run, kind, batching)
    if limit is some(most) and fullest > most {
      @work.jobs.truncate(job_count)
      @work.mixtures.truncate(mixture_count)
      batching = if portion_count is none {
        portions.equal_batches((fullest * batching.batches).ceil_div(most))
      } else {
        try batching.next_to_try(fullest, most)
      }
    } else {
      @results[run.operations[run.operations.size - 1]] = finished
      return fullest
    }
  }
}

// Words the whole items in one portion of a run, as in "2 quails (250 g each) and 3 figs".
fn Expander.portion_text(self, run: Run) -> Text {
  inputs = @whole_inputs(run)
  portion_count =
    whole_counts.most_portions(inputs) else panic("only work with whole items has portions")
  written = scaling.ingredients_in(@recipe).group_by(ingredient => shopping.item_of(ingredient))
  in_portion = inputs.map(((item, count)) => Ingredient {
    ..written[item][0],
    amount: Amount { measure: :count, ticks: count / portion_count * one },
  })

  english.series(shopping.list(in_portion).map(entry => entry.total.text_with_size()))
}

// Says that no cookware holds a portion of a run.
fn Expander.oversized(self, run: Run, kitchen: [Vessel]) -> Shortage {
  first = @recipe.operations[run.operations[0]]
  is_limited = run.batch_limit(@recipe) is some(limit)
    and kitchen.any(vessel => run.kinds.has(vessel.kind) and vessel.capacity > limit)
  nouns = run.kinds.map(kind => kind.noun).join(" or ")
  holder = if is_limited { "batch of this size" } else { nouns }
  Shortage {
    line: first.line,
    message: "no {holder} holds a portion that keeps {@portion_text(run)} whole",
  }
}

// Adds a run in the first of its kinds that holds a portion.
fn Expander.fit_run(edit self, run: Run, kitchen: [Vessel]) {
  if run.kinds.is_empty() {
    _ = @add_run(run)
    return
  }

  for kind in run.kinds {
    if @add_run(run, kind, batch_limit(@recipe, run, kind, kitchen)) is not none { return }
  }

  fail @oversized(run, kitchen)
}

// The room that each run would take at its fullest, if nothing were split into batches.
pub fn whole_loads(recipe: Recipe, grouped: [Run], servings: Servings) -> List<Int> {
  var expander = Expander { recipe, servings }
  grouped.map(run => expander.add_run(run) else panic("with no limit, everything fits"))
}

// Each run is done in the first kind of cookware that suits it. `chosen` has a kind to put first
// for some runs, by their positions in `runs.group`.
pub fn expand(
  recipe: Recipe,
  kitchen: [Vessel],
  servings: Servings,
  chosen: Map<Int, Kind> = Map(),
) -> Work {
  var expander = Expander { recipe, servings }, grouped = runs.group(recipe, kitchen)
  for index, kind in chosen {
    grouped[index].kinds = [kind] + grouped[index].kinds.filter(other => other != kind)
  }

  for run in grouped { expander.fit_run(run, kitchen) }

  take expander.work
}
