// Puts the jobs in order for one cook, who gets on with other work while things cook or chill.
import ./cookware { Vessel }
import ./delays { Delays, Timer }
import ./jobs { Job, Work }
import ./runs { Shortage }
import ./shelf { Placement, Preference, Shelf }

pub type Action =
  | cook(job: Int, placement: Placement?)
  | end_wait(job: Int, vessel: Int)
  | heat_oven(celsius: Int)
  | turn_oven_off

// The cook is busy from `start` to `end`, in seconds. A job's wait begins at the end of its step.
pub data Step { start: Int, end: Int, action: Action }

// A way to plan. `plan` tries them in this order, since the earlier ones give better methods, but
// can tie up a pan that something else needs first.
// - `waits_for_oven`: work is put off for a dish that's waiting for the oven to heat.
// - `overlaps_runs`: a run may start before earlier ones are done. Chopping fills waits either way.
table Approach         | waits_for_oven: Bool | overlaps_runs: Bool | preference: Preference {
  just_in_time         | true                 | true                | :reuse
  filling_heating_time | false                | true                | :reuse
  one_run_at_a_time    | true                 | false               | :smallest
}

// What comes of trying an approach.
type Outcome = planned(List<Step>) | stuck(Shortage) | stuck_after_waiting_for_oven(Shortage)

const washing_seconds = 60
const clearing_seconds = 30
const oven_heating_seconds = 600
const most_idle_oven_seconds = 3600

// There's one oven, which takes any number of dishes that need the same temperature.
data Oven { celsius: Int? = none, dishes: Int = 0, last_opened: Int = 0 }

type Planner {
  work: read Work,
  approach: Approach,
  shelf: Shelf,
  delays: Delays,
  rooms: List<Int>,            // By job.
  pending: List<Int>,          // The jobs that haven't started, most urgent first.
  vessel_of: List<Int?>,       // By job.
  unfinished: List<Int>,       // For each mixture, how many of its jobs aren't done.
  batches_started: List<Int>,  // By run.
  open_runs: List<Int>,        // The runs that use cookware and aren't done, in the recipe's order.
  timers: List<Timer> = [],    // Soonest first.
  oven: Oven = Oven {},
  has_waited_for_oven: Bool = false,  // Whether any work has been put off for a dish to go in.
  now: Int = 0,
  steps: List<Step> = [],
}

// What leads to the most waiting goes first, so other work, such as chopping, falls into those
// waits. Chopping that gains nothing by being put off is done before a pan gets hot.
fn urgency(job: Job, waiting: Int) -> (Int, Bool, Bool, Bool) {
  (-waiting, job.wait_seconds() == 0, job.site is not :worktop, job.site is not :same_vessel)
}

fn Planner.new(work: Work, kitchen: [Vessel], approach: Approach) -> Planner {
  rooms = work.rooms()
  delays = Delays(work, rooms, kitchen)
  var open_runs = work.jobs.filter_map(job => if job.site is :worktop { none } else { job.run })
  open_runs.dedup()
  Planner {
    work,
    approach,
    shelf: Shelf(kitchen, work, approach.preference),
    pending: List
      .filled_by(work.jobs.size, index => index)
      .sorted_by(index => urgency(work.jobs[index], delays.waiting_ahead[index])),
    delays,
    rooms,
    vessel_of: List.filled(work.jobs.size, none),
    unfinished: work.mixtures.map(mixture => mixture.jobs.size),
    batches_started: List.filled(work.mixtures.size, 0),
    open_runs,
  }
}

pub fn chore_seconds(placement: Placement) -> Int {
  moving = match placement.clearing?.to {
    none => 0
    some(:vessel(_, true)) => washing_seconds + clearing_seconds
    some(_) => clearing_seconds
  }

  moving + if placement.needs_washing { washing_seconds } else { 0 }
}

// Whether it's this job's turn, and all that it uses has been made.
fn Planner.is_ready(self, index: Int) -> Bool {
  job = @work.jobs[index]
  match job.site {
    :new_vessel(_) => {
      if job.batch != @batches_started[job.run] { return false }
      if not @approach.overlaps_runs and @open_runs.first() != job.run { return false }
    }
    // Its inputs would show this too, but most pending jobs are ruled out here, and more quickly.
    :same_vessel => if @vessel_of[index - 1] is none { return false }
    :worktop => {}
  }

  job.inputs.all(input => not (input.part is :mixture(id, _) and @unfinished[id] > 0))
}

// The earliest that the oven lets a job start, or none if it's in use at another temperature.
fn Planner.earliest_start(self, index: Int) -> Int? {
  celsius = @work.jobs[index].instruction.celsius
  if celsius is none or celsius == @oven.celsius { return @now }
  if @oven.dishes > 0 { return none }
  @oven.last_opened + oven_heating_seconds
}

fn Planner.has_vessel(self, index: Int) -> Bool {
  job = @work.jobs[index]
  :new_vessel(kind) = job.site else return true
  @shelf.find(job, kind, @rooms[index]) is not none
}

// Returns where a ready job could be done now and when it would end, or none if it has no vessel or
// there isn't time.
fn Planner.slot_for(self, index: Int) -> (Placement?, Int)? {
  job = @work.jobs[index]
  placement: Placement? = match job.site {
    :worktop => none
    :same_vessel => Placement { vessel: @vessel_of[index - 1] else panic("its run has started") }
    :new_vessel(kind) => try @shelf.find(job, kind, @rooms[index])
  }

  end = @now + job.work_seconds() + (placement.map(chore_seconds) else 0)
  would_overcook = @timers.any(timer => {
    timer.due < end and @work.jobs[timer.job].instruction.verb.style.is_heated()
  })

  if would_overcook { return none }
  (placement, end)
}

fn Planner.finish(edit self, job: Job, vessel: Int?) {
  if vessel is some(index) { @shelf.finish(index) }
  @unfinished[job.makes] -= 1
  if @unfinished[job.run] == 0 { @open_runs.retain(run => run != job.run) }
}

// Goes back and turns the oven off as the last dish came out, if it's been empty too long since.
fn Planner.turn_off_idle_oven(edit self) {
  emptied = @oven.last_opened
  if @oven.celsius is none or @oven.dishes > 0 or @now - emptied <= most_idle_oven_seconds {
    return
  }

  taken_out = @steps.find_last_where(step => {
    step.action is :end_wait(job, _) and @work.jobs[job].instruction.celsius is not none
  }) else panic("an oven that's on and empty has had a dish taken out")

  @steps.insert(taken_out + 1, Step { start: emptied, end: emptied, action: :turn_oven_off })
  @oven.celsius = none
}

// Goes back and adds a step to heat the oven, as late as will have it hot by now.
fn Planner.preheat(edit self, celsius: Int) {
  latest = @now - oven_heating_seconds
  position = @steps.partition_point(step => step.end <= latest)
  start = min(latest, @steps.get(position)?.start else latest)
  @steps.insert(position, Step { start, end: start, action: :heat_oven(celsius) })
  @oven.celsius = celsius
}

fn Planner.cook(edit self, index: Int, placement: Placement?, end: Int) {
  job = @work.jobs[index]
  if job.instruction.celsius is some(celsius) {
    @turn_off_idle_oven()
    if @oven.celsius != celsius { @preheat(celsius) }
    @oven.dishes += 1
  }

  @steps.push(Step { start: @now, end, action: :cook(index, placement) })
  @now = end
  @delays.start(index)
  @shelf.start(job, placement)
  @vessel_of[index] = placement?.vessel
  if job.site is :new_vessel(_) { @batches_started[job.run] += 1 }
  if job.wait_seconds() == 0 { return @finish(job, placement?.vessel) }

  vessel = placement?.vessel else panic("food waits in a vessel")
  timer = Timer { job: index, vessel, due: end + job.wait_seconds() }
  @timers.insert(@timers.partition_point(other => other.due <= timer.due), timer)
}

fn Planner.end_first_wait(edit self) {
  timer = @timers.remove(0)
  job = @work.jobs[timer.job]
  @steps.push(Step { start: @now, end: @now, action: :end_wait(timer.job, timer.vessel) })
  if job.instruction.celsius is not none {
    @oven = Oven { ..@oven, dishes: @oven.dishes - 1, last_opened: @now }
  }

  @finish(job, timer.vessel)
}

// Starts the most urgent job that can be done now, or else waits until something changes.
fn Planner.advance(edit self) {
  @delays.look_ahead(@now, @timers)
  var wake = @timers.first()?.due
  for position in 0..@pending.size {
    index = @pending[position]
    if not @is_ready(index) { continue }
    earliest = @earliest_start(index) else continue
    match @delays.start_of(index, earliest) {
      :at(start) => wake = min(start, wake else start)
      :after_dish => @has_waited_for_oven = true
      :now => if @slot_for(index) is some((placement, end)) {
        _ = @pending.remove(position)
        return @cook(index, placement, end)
      }
    }

    if @approach.waits_for_oven and @delays.is_held_up(index, earliest) and @has_vessel(index) {
      @delays.hold_up(@pending[position..])
    }
  }

  @now = wake else fail @shortage()
}

// With nothing cooking and nothing that can start, some job has no vessel.
fn Planner.shortage(self) -> Shortage {
  index = @pending.filter(index => @is_ready(index)).min() else panic("the first job left is ready")
  job = @work.jobs[index]
  :new_vessel(kind) = job.site else panic("only the start of a run can lack a vessel")
  Shortage {
    line: job.line,
    message: "no {kind.noun} that's big enough is free to {job.instruction.verb.name} in, and there's no spare bowl to empty one into",
  }
}

fn attempt(work: Work, kitchen: [Vessel], approach: Approach) -> Outcome {
  var planner = Planner(work, kitchen, approach)
  while not planner.pending.is_empty() {
    if planner.timers.first() is some(timer) and timer.due <= planner.now {
      planner.end_first_wait()
    } else {
      planner.advance() catch shortage {
        if planner.has_waited_for_oven { return :stuck_after_waiting_for_oven(shortage) }
        return :stuck(shortage)
      }
    }
  }

  :planned(take planner.steps)
}

pub fn plan(work: Work, kitchen: [Vessel]) -> List<Step> {
  var outcome = attempt(work, kitchen, :just_in_time)

  // Work that waited until a dish was in the oven may have lost its only pan to that dish. If none
  // waited, this approach would only repeat the first.
  if outcome is :stuck_after_waiting_for_oven(_) {
    outcome = attempt(work, kitchen, :filling_heating_time)
  }

  if outcome is not :planned(_) { outcome = attempt(work, kitchen, :one_run_at_a_time) }

  match take outcome {
    :planned(steps) => steps
    :stuck(shortage) | :stuck_after_waiting_for_oven(shortage) => fail shortage
  }
}
