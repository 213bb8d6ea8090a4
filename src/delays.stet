// Decides when work is put off, so that pasta isn't boiled at the start of a sauce's two hours.
//
// Long waits leave the cook time to spare, even after all the hands-on work that remains. The start
// of a run is put off by as much of that time as its own waits don't need. The waits that count are
// those that have begun, and those of a dish that's held up only by the oven's heating.
import ./cookware { Vessel }
import ./jobs { Work }

const least_delay_seconds = 300

// A wait that has begun.
pub data Timer { job: Int, vessel: Int, due: Int }

// When a ready job should start. `after_dish` is once the dish that's held up is in the oven.
pub type Start = now | at(Int) | after_dish

// A dish that's waiting for the oven, and the time that there would be to spare if it had gone in.
// It puts off only less urgent jobs, so it's in force once the planner has passed over the dish.
data Holdup { dish: Int, spare_seconds: Int, is_in_force: Bool }

// Each time that the planner chooses a job, it calls `look_ahead`, and then asks about the ready
// jobs, most urgent first.
pub type Delays {
  work: read Work,
  pub readonly waiting_ahead: List<Int>,  // By job.
  work_left: Int,                         // The hands-on seconds of the jobs that haven't started.
  now: Int = 0,
  spare_seconds: Int = 0,  // From the waits that have begun.
  holdup: Holdup? = none,  // The latest, since a dish last went in.
}

// For each job, the longest chain of waits from its start to the serving of the dish.
fn waiting_ahead(work: Work, rooms: [Int], kitchen: [Vessel]) -> List<Int> {
  var ahead = List.filled(work.jobs.size, 0), after_mixture = List.filled(work.mixtures.size, 0)
  for index, job in reverse work.jobs {
    ahead[index] = max(ahead[index], after_mixture[job.makes]) + job.wait_seconds()
    for id in job.mixtures() { after_mixture[id] = max(after_mixture[id], ahead[index]) }

    // When there are more batches than pans, this batch has to wait for an earlier one to finish.
    if job.site is :new_vessel(kind) {
      pans = kitchen.count(vessel => vessel.kind == kind and vessel.capacity >= rooms[index])
      if job.batch >= pans {
        ahead[work.mixtures[job.run].jobs[job.batch - pans]] = ahead[index]
      }
    }
  }

  ahead
}

pub fn Delays.new(work: Work, rooms: [Int], kitchen: [Vessel]) -> Delays {
  Delays {
    work,
    waiting_ahead: waiting_ahead(work, rooms, kitchen),
    work_left: work.jobs.sum(job => job.work_seconds()),
  }
}

// How long a job is put off when there's this much time to spare. Work on the worktop, such as
// chopping, never is, and nor is the rest of a run that has started.
fn Delays.delay(self, index: Int, spare_seconds: Int) -> Int {
  if @work.jobs[index].site is not :new_vessel(_) { return 0 }
  seconds = spare_seconds - @waiting_ahead[index]
  if seconds < least_delay_seconds { 0 } else { seconds }
}

pub fn Delays.look_ahead(edit self, now: Int, timers: [Timer]) {
  @now = now
  @spare_seconds = 0
  for timer in timers {
    waits_end = timer.due - @work.jobs[timer.job].wait_seconds() + @waiting_ahead[timer.job]
    @spare_seconds = max(@spare_seconds, waits_end - now - @work_left)
  }

  if edit @holdup is some(holdup) { holdup.is_in_force = false }
}

// `earliest` is when the oven allows the job to start. The other batches of a dish that's held up
// are still made ready.
pub fn Delays.start_of(self, index: Int, earliest: Int) -> Start {
  start = max(earliest, @now + @delay(index, @spare_seconds))
  if start > @now { return :at(start) }

  waits_for_dish = @holdup is some(holdup)
    and holdup.is_in_force
    and @work.jobs[index].run != @work.jobs[holdup.dish].run
    and @delay(index, holdup.spare_seconds) > 0
  if waits_for_dish { :after_dish } else { :now }
}

// Whether a job that's been passed over is the most urgent dish that's due to start, but for the
// oven. A holdup lasts until the dish is in, even if a pan has to come off the heat first.
pub fn Delays.is_held_up(self, index: Int, earliest: Int) -> Bool {
  if @holdup is some(holdup) and holdup.is_in_force { return false }
  (earliest > @now or @holdup?.dish == index) and @delay(index, @spare_seconds) == 0
}

// Puts off work for a dish that's held up. `pending` is that dish, and then the less urgent jobs.
pub fn Delays.hold_up(edit self, pending: [Int]) {
  dish = pending[0]

  // The time to spare is worked out once, so that it doesn't grow as other work fills the heating.
  spare_seconds = if @holdup is some(known) and known.dish == dish {
    known.spare_seconds
  } else {
    @spare_seconds_with(pending)
  }

  @holdup = Holdup { dish, spare_seconds, is_in_force: true }
}

// The time that there would be to spare if the oven were hot, and these jobs were begun in order.
fn Delays.spare_seconds_with(self, pending: [Int]) -> Int {
  var work_left = @work_left, spare_seconds = 0
  for index in pending {
    work_left -= @work.jobs[index].work_seconds()
    spare_seconds = max(spare_seconds, @waiting_ahead[index] - work_left)
  }

  spare_seconds
}

// Records the start of a job.
pub fn Delays.start(edit self, index: Int) {
  job = @work.jobs[index]
  @work_left -= job.work_seconds()
  if job.instruction.celsius is not none { @holdup = none }
}
