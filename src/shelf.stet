// Keeps track of what each bowl and pan holds, and finds one for the next job.
import ./cookware { Kind, Vessel }
import ./jobs { Job, Work }

// A rack and serving dishes aren't cookware, so they never run out.
pub type Destination = vessel(index: Int, needs_washing: Bool) | rack | serving_dish

// Emptying a vessel, so that it can be used again.
pub data Clearing { mixture: Int, to: Destination }

// Where a job is done, and what has to happen to that vessel first.
pub data Placement { vessel: Int, clearing: Clearing? = none, needs_washing: Bool = false }

// Whether to dirty as little cookware as possible, or to keep large pieces free for large jobs.
pub type Preference = reuse | smallest

data Contents { mixture: Int, volume: Int, is_baked: Bool, is_movable: Bool }

// `last_run` says what it was last used for, and is none until it has been used.
data State { contents: Contents? = none, last_run: Int? = none }

pub type Shelf {
  kitchen: [Vessel],
  work: read Work,
  preference: Preference,
  states: List<State>,
  uses_left: List<Int>,        // By mixture.
  is_only_served: List<Bool>,  // By mixture.
}

pub fn Shelf.new(kitchen: [Vessel], work: Work, preference: Preference) -> Shelf {
  var is_only_served = List.filled(work.mixtures.size, true)
  for job in work.jobs {
    if job.instruction.verb == :serve { continue }
    for id in job.mixtures() { is_only_served[id] = false }
  }

  Shelf {
    kitchen,
    work,
    preference,
    states: List.filled(kitchen.size, State {}),
    uses_left: work.use_counts(),
    is_only_served,
  }
}

// The batches of a run follow each other in a pan without washing it.
fn Shelf.needs_washing(self, vessel: Int, run: Int) -> Bool {
  @states[vessel].last_run is some(last) and last != run
}

// Orders empty vessels, best first.
fn Shelf.rank(self, vessel: Int) -> (Bool, Int, Bool) {
  is_unused = @states[vessel].last_run is none
  (@preference == :reuse and is_unused, @kitchen[vessel].capacity, is_unused)
}

fn Shelf.vessels_where(self, test: fn(Vessel, State) -> Bool) -> List<Int> {
  var found = List<Int>()
  for index, vessel in @kitchen {
    if test(vessel, @states[index]) { found.push(index) }
  }

  found
}

// Finds somewhere else for what's in a vessel.
fn Shelf.destination(self, from: Int, moved: Contents) -> Destination? {
  if @is_only_served[moved.mixture] { return :serving_dish }
  if moved.is_baked and @kitchen[from].kind is :baking_tray | :cake_tin { return :rack }

  with_other_batches = @vessels_where((vessel, state) => {
    state.contents is some(held)
      and held.mixture == moved.mixture
      and held.is_movable
      and held.volume + moved.volume <= vessel.capacity
  })

  if with_other_batches.first_where(index => index != from) is some(index) {
    return :vessel(index, false)
  }

  empty = @vessels_where((vessel, state) => {
    state.contents is none
      and vessel.capacity >= moved.volume
      and vessel.kind is :bowl | :baking_dish | :saucepan
  })

  // A bowl is best, and then one that will take the later batches too.
  all_batches = @work.mixtures[moved.mixture].bulk.volume
  index = try empty.min_by(index => {
    vessel = @kitchen[index]
    (vessel.kind != :bowl, max(all_batches - vessel.capacity, 0), @rank(index))
  })

  :vessel(index, @needs_washing(index, moved.mixture))
}

// Finds a vessel in which a run can start now, or returns none if they're all taken.
pub fn Shelf.find(self, job: Job, kind: Kind, room: Int) -> Placement? {
  suitable = @vessels_where((vessel, _) => vessel.kind == kind and vessel.capacity >= room)
    .sorted_by(index => @rank(index))

  // The last of a mixture can be worked on where it is, unless it's to be added to something else.
  has_target = job.inputs.any(input => input.role.is_target)
  for vessel in suitable {
    held = @states[vessel].contents else continue
    stays = job.inputs.any(input => {
      input.part is :mixture(id, _)
        and id == held.mixture
        and if has_target { input.role.is_target } else { input.role == :main }
    })

    if stays and job.mixtures().count(id => id == held.mixture) == @uses_left[held.mixture] {
      return Placement { vessel }
    }
  }

  if suitable.first_where(index => @states[index].contents is none) is some(vessel) {
    return Placement { vessel, needs_washing: @needs_washing(vessel, job.run) }
  }

  for vessel in suitable {
    held = @states[vessel].contents else continue
    if held.is_movable and @destination(vessel, held) is some(to) {
      clearing = Clearing { mixture: held.mixture, to }
      return Placement { vessel, clearing, needs_washing: @needs_washing(vessel, job.run) }
    }
  }

  none
}

fn Shelf.clear(edit self, vessel: Int, to: Destination) {
  moved = @states[vessel].contents.take() else panic("only a full vessel is cleared")
  :vessel(index, _) = to else return
  volume = moved.volume + (@states[index].contents?.volume else 0)
  @states[index] = State { contents: Contents { ..moved, volume }, last_run: moved.mixture }
}

// Records the start of a job. A mixture keeps all of its vessels until the last of it is used,
// since the cook may take a share from any of them.
pub fn Shelf.start(edit self, job: Job, placement: Placement?) {
  var is_baked = job.instruction.verb == :bake
  if placement is some(place) {
    if place.clearing is some(clearing) { @clear(place.vessel, clearing.to) }
    was_baked = @states[place.vessel].contents?.is_baked else false
    if was_baked and job.instruction.verb.keeps_shape() { is_baked = true }
  }

  for id in job.mixtures() {
    @uses_left[id] -= 1
    if @uses_left[id] > 0 { continue }
    for edit state in @states {
      if state.contents?.mixture == id { state.contents = none }
    }
  }

  place = placement else return
  contents = Contents { mixture: job.makes, volume: job.bulk.volume, is_baked, is_movable: false }
  @states[place.vessel] = State { contents, last_run: job.run }
}

// Records that the job in a vessel is done. Its result stays there until its run is finished.
pub fn Shelf.finish(edit self, vessel: Int) {
  edit held = @states[vessel].contents else panic("a job's result is in its vessel")
  held.is_movable = @work.mixtures[held.mixture].is_finished
}
