// The work that a plan puts in order. A job is one operation on one batch.
import ./amounts { one }
import ./cookware { Kind }
import ./ingredients { Ingredient }
import ./instruction { Instruction }
import ./recipe { Role }
import ./shopping { Item }

// Nobody would follow a longer method, and without a limit a tiny pan could use up all memory.
pub const max_jobs = 20_000

pub data TooLarge {}

// `written` is the share that the recipe asks for, in ticks, of which this is one batch's part.
pub data Share { numerator: Int, denominator: Int, written: Int = one }
  where 0 < numerator <= denominator

pub fn Share.part_of(self, total: Int) -> Int { Int(i128(total) * @numerator / @denominator) }

pub const all_of_it = Share { numerator: 1, denominator: 1 }

pub type Part = ingredient(Ingredient) | mixture(id: Int, share: Share)
pub data Use { role: Role, part: Part }

// Room in a pan, in ticks of a millilitre. The solids are what draining would leave.
pub data Bulk { volume: Size = 0, solids: Size = 0 }

pub type Site =
  | worktop
  | new_vessel(Kind)
  | same_vessel  // Where the job before it in the list was done.

pub data Job {
  line: Int,
  instruction: Instruction,
  run: Int,  // A run is known by its finished mixture.
  batch: Int = 0,
  batches: Int = 1,
  share_of_run: Share = all_of_it,
  site: Site = :worktop,
  inputs: List<Use>,
  load: Int = 0,         // The room that it takes while it's being done.
  bulk: Bulk = Bulk {},  // The room that its result takes.
  makes: Int,
}

// What jobs make. Partway through a run each batch is a mixture of its own, and at the end of the
// run they're one finished mixture.
pub data Mixture {
  jobs: List<Int> = [],
  bulk: Bulk = Bulk {},
  whole_items: Map<Item, Int> = Map(),  // How many of each it holds that aren't broken up.
  is_finished: Bool,
}

// Each job comes after those whose mixtures it uses.
pub data Work { jobs: List<Job> = [], mixtures: List<Mixture> = [] }

pub fn Job.wait_seconds(self) -> Int {
  if not @instruction.verb.style.waits { return 0 }
  @instruction.seconds else panic("a wait is given its time")
}

// A verb's usual time for cutting is for this much food.
const cutting_lot = 400 * one

pub fn Job.work_seconds(self) -> Int {
  // The planner and the timetable's check both go by this. If it were less than the time that the
  // step prints, a pan could burn with neither noticing.
  claim if @instruction.seconds is some(told) and not @instruction.verb.style.waits {
    result >= told
  }

  verb = @instruction.verb
  if not verb.style.waits and @instruction.seconds is some(seconds) { return seconds }
  verb.minutes * 60 * if verb.style == :cutting { 1 + @load / cutting_lot } else { 1 }
}

// The ids of the mixtures that it uses, once for each use.
pub fn Job.mixtures(self) -> List<Int> {
  @inputs.filter_map(input => if input.part is :mixture(id, _) { id } else { none })
}

// How many times each mixture is used.
pub fn Work.use_counts(self) -> List<Int> {
  var counts = List.filled(@mixtures.size, 0)
  for job in @jobs {
    for id in job.mixtures() { counts[id] += 1 }
  }

  counts
}

// For each job, the room that its vessel needs for it and for the rest of its batch.
pub fn Work.rooms(self) -> List<Int> {
  var rooms = @jobs.map(job => job.load)
  for index in reverse 1..@jobs.size {
    if @jobs[index].site is :same_vessel { rooms[index - 1] = max(rooms[index - 1], rooms[index]) }
  }

  rooms
}
