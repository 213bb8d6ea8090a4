// Puts the jobs in order for one cook, who gets on with other work while things cook or chill.
import ./cookware { Vessel }
import ./jobs { Job, Work }
import ./runs { Shortage }
import ./shelf { Placement, Shelf }

pub type Action =
  | cook(job: Int, placement: Placement?)
  | end_wait(job: Int, vessel: Int)
  | heat_oven(celsius: Int)
  | turn_oven_off

// The cook is busy from `start` to `end`, in seconds. A job's wait begins at the end of its step.
pub data Step { start: Int, end: Int, action: Action }

// An eager plan starts whatever it can, which may tie up a pan that something else needs first. A
// hasty one does too, and puts nothing off for a dish until that's in the oven. An orderly one
// finishes each run before it starts the next, but still chops while it waits.
type Approach = eager | hasty | orderly

const washing_seconds = 60
const clearing_seconds = 30
const oven_heating_seconds = 600
const most_idle_oven_seconds = 3600
const least_delay_seconds = 300

data Timer { job: Int, vessel: Int, due: Int }

// There's one oven, which takes any number of dishes that need the same temperature.
data Oven { celsius: Int? = none, dishes: Int = 0, last_opened: Int = 0 }

// A job that's held up only by the oven's heating. Had the oven been hot, the waits to come would
// have left the cook `spare_seconds` after all the hands-on work.
data Holdup { job: Int, spare_seconds: Int }

type Planner {
  work: read Work,
  approach: Approach,
  shelf: Shelf,
  waiting_ahead: List<Int>,    // By job.
  work_left: Int,              // The hands-on seconds of the pending jobs.
  pending: List<Int>,          // The jobs that haven't started, most urgent first.
  vessel_of: List<Int?>,       // By job.
  unfinished: List<Int>,       // For each mixture, how many of its jobs aren't done.
  batches_started: List<Int>,  // By run.
  open_runs: List<Int>,        // The runs that use cookware and aren't done, in the recipe's order.
  timers: List<Timer> = [],    // Soonest first.
  oven: Oven = Oven {},
  holdup: Holdup? = none,             // The latest, since a dish last went in.
  has_waited_for_oven: Bool = false,  // Whether a holdup has put any work off.
  now: Int = 0,
  steps: List<Step> = [],
}

// For each job, the longest chain of waits from its start to the serving of the dish.
fn waiting_ahead(work: Work, kitchen: [Vessel]) -> List<Int> {
  var ahead = List.filled(work.jobs.size, 0), after_mixture = List.filled(work.mixtures.size, 0)
  for index, job in reverse work.jobs {
    ahead[index] = max(ahead[index], after_mixture[job.makes]) + job.wait_seconds()
    for id in job.mixtures() { after_mixture[id] = max(after_mixture[id], ahead[index]) }

    // When there are more batches than pans, this batch has to wait for an earlier one to finish.
    if job.site is :new_vessel(kind, room) {
      pans = kitchen.count(vessel => vessel.kind == kind and vessel.capacity >= room)
      if job.batch >= pans {
        ahead[work.mixtures[job.run].jobs[job.batch - pans]] = ahead[index]
      }
    }
  }

  ahead
}

// What leads to the most waiting goes first, so other work, such as chopping, falls into those
// waits. Chopping that gains nothing by being put off is done before a pan gets hot.
fn urgency(job: Job, waiting: Int) -> (Int, Bool, Bool, Bool) {
  (-waiting, job.wait_seconds() == 0, job.site is not :worktop, job.site is not :same_vessel)
}

fn Planner.new(work: Work, kitchen: [Vessel], approach: Approach) -> Planner {
  ahead = waiting_ahead(work, kitchen)
  var open_runs = work.jobs.filter_map(job => if job.site is :worktop { none } else { job.run })
  open_runs.dedup()
  Planner {
    work,
    approach,
    shelf: Shelf(kitchen, work, if approach == :orderly { :smallest } else { :reuse }),
    pending: List
      .filled_by(work.jobs.size, index => index)
      .sorted_by(index => urgency(work.jobs[index], ahead[index])),
    waiting_ahead: ahead,
    work_left: work.jobs.sum(job => job.work_seconds()),
    vessel_of: List.filled(work.jobs.size, none),
    unfinished: work.mixtures.map(mixture => mixture.jobs.size),
    batches_started: List.filled(work.mixtures.size, 0),
    open_runs,
  }
}

pub fn chore_seconds(placement: Placement) -> Int {
  moving = match placement.clearing?.to {
    none => 0
    some(:vessel(_, true)) => washing_seconds + clearing_seconds
    some(_) => clearing_seconds
  }

  moving + if placement.needs_washing { washing_seconds } else { 0 }
}

// Whether it's this job's turn, and all that it uses has been made.
fn Planner.is_ready(self, index: Int) -> Bool {
  job = @work.jobs[index]
  if job.site is :new_vessel(_, _) {
    if job.batch != @batches_started[job.run] { return false }
    if @approach == :orderly and @open_runs.first() != job.run { return false }
  }

  job.inputs.all(input => not (input.part is :mixture(id, _) and @unfinished[id] > 0))
}

// Puts off the start of a run that would otherwise be done long before it's needed, so that pasta
// isn't boiled at the start of a sauce's two hours. It leaves time for all the work that remains.
fn Planner.just_in_time(self, index: Int) -> Int {
  if @work.jobs[index].site is not :new_vessel(_, _) { return @now }
  var start = @now
  for timer in @timers {
    waits_end = timer.due - @work.jobs[timer.job].wait_seconds() + @waiting_ahead[timer.job]
    start = max(start, waits_end - @waiting_ahead[index] - @work_left)
  }

  if start < @now + least_delay_seconds { @now } else { start }
}

// When a ready job should start, or none if the oven is in use at another temperature.
fn Planner.start_time(self, index: Int) -> Int? {
  celsius = @work.jobs[index].instruction.celsius
  if celsius is none or celsius == @oven.celsius { return @just_in_time(index) }
  if @oven.dishes > 0 { return none }
  max(@just_in_time(index), @oven.last_opened + oven_heating_seconds)
}

// Whether a ready job that's been passed over is due to start, and has a vessel to start in.
fn Planner.is_held_up(self, index: Int) -> Bool {
  job = @work.jobs[index]
  if @approach == :hasty or @just_in_time(index) > @now { return false }
  :new_vessel(kind, room) = job.site else return true
  @shelf.find(job, kind, room) is not none
}

// The time to spare is worked out once, so that it doesn't grow as other work fills the heating.
fn Planner.holdup_at(self, position: Int) -> Holdup {
  job = @pending[position]
  if @holdup is some(known) and known.job == job { return known }
  var work_left = @work_left, spare_seconds = 0
  for index in @pending[position..] {
    work_left -= @work.jobs[index].work_seconds()
    spare_seconds = max(spare_seconds, @waiting_ahead[index] - work_left)
  }

  Holdup { job, spare_seconds }
}

// Whether `just_in_time` would put a job off, if what's held up were in the oven. That dish's other
// batches are still made ready.
fn Planner.waits_for(self, index: Int, holdup: Holdup) -> Bool {
  job = @work.jobs[index]
  job.site is :new_vessel(_, _)
    and job.run != @work.jobs[holdup.job].run
    and holdup.spare_seconds - @waiting_ahead[index] >= least_delay_seconds
}

// Returns where a ready job could be done now and when it would end, or none if it has no vessel or
// there isn't time.
fn Planner.slot_for(self, index: Int) -> (Placement?, Int)? {
  job = @work.jobs[index]
  placement: Placement? = match job.site {
    :worktop => none
    :same_vessel => Placement { vessel: @vessel_of[index - 1] else panic("its run has started") }
    :new_vessel(kind, room) => try @shelf.find(job, kind, room)
  }

  end = @now + job.work_seconds() + (placement.map(chore_seconds) else 0)
  would_overcook = @timers.any(timer => {
    timer.due < end and @work.jobs[timer.job].instruction.verb.style.is_heated()
  })

  if would_overcook { return none }
  (placement, end)
}

fn Planner.finish(edit self, job: Job, vessel: Int?) {
  if vessel is some(index) { @shelf.finish(index) }
  @unfinished[job.makes] -= 1
  if @unfinished[job.run] == 0 { @open_runs.retain(run => run != job.run) }
}

// Goes back and turns the oven off as the last dish came out, if it's been empty too long since.
fn Planner.turn_off_idle_oven(edit self) {
  emptied = @oven.last_opened
  if @oven.celsius is none or @oven.dishes > 0 or @now - emptied <= most_idle_oven_seconds {
    return
  }

  taken_out = @steps.find_last_where(step => {
    step.action is :end_wait(job, _) and @work.jobs[job].instruction.celsius is not none
  }) else panic("an oven that's on and empty has had a dish taken out")

  @steps.insert(taken_out + 1, Step { start: emptied, end: emptied, action: :turn_oven_off })
  @oven.celsius = none
}

// Goes back and adds a step to heat the oven, as late as will have it hot by now.
fn Planner.preheat(edit self, celsius: Int) {
  latest = @now - oven_heating_seconds
  position = @steps.partition_point(step => step.end <= latest)
  start = min(latest, @steps.get(position)?.start else latest)
  @steps.insert(position, Step { start, end: start, action: :heat_oven(celsius) })
  @oven.celsius = celsius
}

fn Planner.cook(edit self, index: Int, placement: Placement?, end: Int) {
  job = @work.jobs[index]
  if job.instruction.celsius is some(celsius) {
    @turn_off_idle_oven()
    if @oven.celsius != celsius { @preheat(celsius) }
    @oven.dishes += 1
    @holdup = none
  }

  @steps.push(Step { start: @now, end, action: :cook(index, placement) })
  @now = end
  @work_left -= job.work_seconds()
  @shelf.start(job, placement)
  @vessel_of[index] = placement?.vessel
  if job.site is :new_vessel(_, _) { @batches_started[job.run] += 1 }
  if job.wait_seconds() == 0 { return @finish(job, placement?.vessel) }

  vessel = placement?.vessel else panic("food waits in a vessel")
  timer = Timer { job: index, vessel, due: end + job.wait_seconds() }
  @timers.insert(@timers.partition_point(other => other.due <= timer.due), timer)
}

fn Planner.end_first_wait(edit self) {
  timer = @timers.remove(0)
  job = @work.jobs[timer.job]
  @steps.push(Step { start: @now, end: @now, action: :end_wait(timer.job, timer.vessel) })
  if job.instruction.celsius is not none {
    @oven = Oven { ..@oven, dishes: @oven.dishes - 1, last_opened: @now }
  }

  @finish(job, timer.vessel)
}

// Starts the most urgent job that can be done now, or else waits until something changes.
fn Planner.advance(edit self) {
  var wake = @timers.first()?.due, holdup: Holdup? = none
  for position in 0..@pending.size {
    index = @pending[position]
    if not @is_ready(index) { continue }
    start = @start_time(index) else continue
    if start > @now {
      wake = min(start, wake else start)
    } else if holdup is some(dish) and @waits_for(index, dish) {
      @has_waited_for_oven = true
    } else if @slot_for(index) is some((placement, end)) {
      @holdup = holdup else @holdup
      _ = @pending.remove(position)
      return @cook(index, placement, end)
    }

    // A holdup lasts until the dish is in, even if a pan has to come off the heat first.
    if holdup is none and (start > @now or @holdup?.job == index) and @is_held_up(index) {
      holdup = @holdup_at(position)
    }
  }

  @holdup = holdup else @holdup
  @now = wake else fail @shortage()
}

// With nothing cooking and nothing that can start, some job has no vessel.
fn Planner.shortage(self) -> Shortage {
  index = @pending.filter(index => @is_ready(index)).min() else panic("the first job left is ready")
  job = @work.jobs[index]
  :new_vessel(kind, _) = job.site else panic("only the start of a run can lack a vessel")
  Shortage {
    line: job.line,
    message: "no {kind.noun} that's big enough is free to {job.instruction.verb.name} in, and there's no spare bowl to empty one into",
  }
}

fn Planner.run(edit self) -> List<Step> {
  while not @pending.is_empty() {
    if @timers.first() is some(timer) and timer.due <= @now {
      @end_first_wait()
    } else {
      @advance()
    }
  }

  replace(edit @steps, [])
}

pub fn plan(work: Work, kitchen: [Vessel]) -> List<Step> {
  var planner = Planner(work, kitchen, :eager)
  loop {
    return planner.run() catch shortage {
      if planner.approach == :orderly { fail shortage }

      // Work that waited until a dish was in the oven may have lost its only pan to that dish.
      planner = Planner(work, kitchen, if planner.has_waited_for_oven { :hasty } else { :orderly })
      continue
    }
  }
}
