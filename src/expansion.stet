// Turns a recipe into jobs: scales it, and searches for the fewest batches that each run fits in.
import ./amounts { Servings, one }
import ./cookware { Kind, Vessel }
import ./ingredients { Ingredient }
import ./instruction { Instruction }
import ./jobs { Job, Mixture, Part, Share, Site, TooLarge, Use, Work, all_of_it, max_jobs }
import ./oversized
import ./portions { Batching }
import ./recipe { Recipe }
import ./room
import ./runs { Run }
import ./shopping { Item }
import ./whole_counts

type Expander {
  recipe: read Recipe,
  servings: Servings,
  work: Work = Work {},
  results: Map<Int, Int> = Map(),  // The finished mixture of each run, by its last operation.
}

fn Expander.new_mixture(edit self, is_finished: Bool) -> Int {
  @work.mixtures.push(Mixture { is_finished })
  @work.mixtures.size - 1
}

// Adds a job, working out the room that it takes.
fn Expander.add_job(edit self, take job: Job) {
  require job.bulk.volume == 0
  claim if succeeds {
    @work.jobs.last() is some(added)
      and added == Job { ..old job, load: added.load, bulk: added.bulk }
      and room.is_sized(added, old @work.mixtures)
      and @work.mixtures[added.makes].bulk.volume
        == (old @work.mixtures)[added.makes].bulk.volume + added.bulk.volume
  }

  room.measure(edit job, @work.mixtures)
  @work.mixtures[job.makes].jobs.push(@work.jobs.size)
  room.add(edit @work.mixtures[job.makes].bulk, job.bulk)
  whole_counts.pass_on(job, edit @work.mixtures)
  @work.jobs.push(job)
}

// Where each batch gets one of an operation's inputs.
type Supply = divided(parts: List<Part>) | left_in_vessel

// An operation of a run, with a supply for each of its inputs.
data Stage { operation: Int, supplies: List<Supply> }

fn share_of_run(batching: Batching, batch: Int) -> Share {
  if batching.is_even() { return Share { numerator: 1, denominator: batching.batches } }
  Share { numerator: batching.portions_in(batch), denominator: batching.portions }
}

fn shares_of(mixture: Int, written: Int, batching: Batching) -> List<Part> {
  List.filled_by(batching.batches, batch => {
    Share { numerator, denominator, .. } = share_of_run(batching, batch)
    Part.mixture(mixture, Share {
      numerator: written * numerator,
      denominator: one * denominator,
      written,
    })
  })
}

// Returns each batch's part of an ingredient. One that's too small to measure for each batch is
// measured out once, and then shared by eye.
fn Expander.divide(edit self, line: Int, written: Ingredient, batching: Batching) -> List<Part> {
  scaled = written.scaled(@recipe.servings, @servings)
  if batching.split(scaled.amount) is some(parts) {
    return parts.map(amount => Part.ingredient(Ingredient { ..scaled, amount }))
  }

  makes = @new_mixture(is_finished: true)
  inputs: List<Use> = [Use { role: :main, part: :ingredient(scaled) }]
  @add_job(Job { line, instruction: Instruction { verb: :measure }, run: makes, inputs, makes })
  shares_of(makes, one, batching)
}

fn Expander.stage_for(edit self, index: Int, batching: Batching) -> Stage {
  operation = @recipe.operations[index]
  var supplies = List<Supply>()
  for input in operation.inputs {
    supplies.push(match input.source {
      :ingredient(written) => :divided(@divide(operation.line, written, batching))
      :result(made_by, share) if @results.get(made_by) is some(id) =>
        :divided(shares_of(id, share, batching))
      :result(_, _) => :left_in_vessel
    })
  }

  Stage { operation: index, supplies }
}

// What goes into one batch at a stage, once the job for the stage before has been added.
fn Expander.inputs_at(self, stage: Stage, batch: Int) -> List<Use> {
  inputs = @recipe.operations[stage.operation].inputs
  List.filled_by(inputs.size, at => {
    part = match stage.supplies[at] {
      :divided(parts) => parts[batch]
      :left_in_vessel => Part.mixture(@work.jobs[@work.jobs.size - 1].makes, all_of_it)
    }

    Use { role: inputs[at].role, part }
  })
}

// Adds a run's jobs, and returns its finished mixture and the room that its fullest batch takes.
fn Expander.add_batches(edit self, run: Run, kind: Kind?, batching: Batching) -> (Int, Int) {
  batches = batching.batches
  if batches > (max_jobs - @work.jobs.size) / run.operations.size { fail TooLarge {} }
  var stages = List<Stage>()
  for index in run.operations { stages.push(@stage_for(index, batching)) }

  first_site: Site = if kind is some(needed) { :new_vessel(needed) } else { :worktop }
  first_job = @work.jobs.size
  finished = @new_mixture(is_finished: true)
  for batch in 0..batches {
    for at, stage in stages {
      operation = @recipe.operations[stage.operation]
      makes = if at == stages.size - 1 { finished } else { @new_mixture(is_finished: false) }
      @add_job(Job {
        line: operation.line,
        instruction: operation.instruction,
        run: finished,
        batch,
        batches,
        share_of_run: share_of_run(batching, batch),
        site: if at == 0 { first_site } else { :same_vessel },
        inputs: @inputs_at(stage, batch),
        makes,
      })
    }
  }

  fullest = @work.jobs[first_job..].map(job => job.load).max() else panic("a run has an operation")
  (finished, fullest)
}

// The most that one batch of a run can be in a kind of cookware.
fn batch_limit(recipe: Recipe, run: Run, kind: Kind, kitchen: [Vessel]) -> Int {
  largest = kitchen.filter(vessel => vessel.kind == kind).map(vessel => vessel.capacity).max()
    else panic("a run's cookware is in the kitchen")
  min(largest, run.batch_limit(recipe) else largest)
}

// The whole items that go into a run, with a count for each input that they come from.
fn Expander.whole_inputs(self, run: Run) -> List<(Item, Int)> {
  run.operations.flat_map(index => @recipe.operations[index].inputs.flat_map(input => {
    part = match input.source {
      :ingredient(written) => {
        if not written.is_whole { return [] }
        Part.ingredient(written.scaled(@recipe.servings, @servings))
      }
      :result(made_by, share) => {
        id = @results.get(made_by) else return []  // It's made in this run.
        shares_of(id, share, portions.equal_batches(1))[0]
      }
    }

    whole_counts.in_part(part, @work.mixtures)
  }))
}

// Adds a run in as many batches as it takes. Amounts don't always split evenly, so each number of
// batches is tried for real, and undone if one of them is too full. Returns the room that the
// fullest takes, or adds nothing and returns none if one portion is over the limit.
fn Expander.add_run(edit self, run: Run, kind: Kind? = none, limit: Int? = none) -> Int? {
  job_count = @work.jobs.size
  mixture_count = @work.mixtures.size
  portion_count = whole_counts.most_portions(@whole_inputs(run))
  var batching = Batching { portions: portion_count else 1, batches: 1 }
  loop {
    (finished, fullest) = @add_batches(run, kind, batching)
    if limit is some(most) and fullest > most {
      @work.jobs.truncate(job_count)
      @work.mixtures.truncate(mixture_count)
      batching = if portion_count is none {
        portions.equal_batches((fullest * batching.batches).ceil_div(most))
      } else {
        try batching.next_to_try(fullest, most)
      }
    } else {
      @results[run.operations[run.operations.size - 1]] = finished
      return fullest
    }
  }
}

// Adds a run in the first of its kinds that holds a portion.
fn Expander.fit_run(edit self, run: Run, kitchen: [Vessel]) {
  if run.kinds.is_empty() {
    _ = @add_run(run)
    return
  }

  for kind in run.kinds {
    if @add_run(run, kind, batch_limit(@recipe, run, kind, kitchen)) is not none { return }
  }

  fail oversized.refusal(@recipe, run, @whole_inputs(run), kitchen)
}

// The room that each run would take at its fullest, if nothing were split into batches.
pub fn whole_loads(recipe: Recipe, grouped: [Run], servings: Servings) -> List<Int> {
  var expander = Expander { recipe, servings }
  grouped.map(run => expander.add_run(run) else panic("with no limit, everything fits"))
}

// Each run is done in the first kind of cookware that suits it. `chosen` has a kind to put first
// for some runs, by their positions in `runs.group`.
pub fn expand(
  recipe: Recipe,
  kitchen: [Vessel],
  servings: Servings,
  chosen: Map<Int, Kind> = Map(),
) -> Work {
  var expander = Expander { recipe, servings }, grouped = runs.group(recipe, kitchen)
  for index, kind in chosen {
    grouped[index].kinds = [kind] + grouped[index].kinds.filter(other => other != kind)
  }

  for run in grouped { expander.fit_run(run, kitchen) }

  take expander.work
}
