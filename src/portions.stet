// Deals equal portions of work into batches, and splits amounts to match.
import ./amounts { Amount }

// The portions go into the batches as evenly as possible, larger batches first.
pub data Batching { portions: Int, batches: Int } where 0 < batches <= portions

pub fn equal_batches(batches: Int) -> Batching { Batching { portions: batches, batches } }

pub fn Batching.is_even(self) -> Bool { @portions % @batches == 0 }

pub fn Batching.portions_in(self, batch: Int) -> Int {
  @portions / @batches + if batch < @portions % @batches { 1 } else { 0 }
}

// The fewest batches that might fit, now that one of these took `fullest`, which is over `most`.
// Returns none if a single portion is too large.
pub fn Batching.next_to_try(self, fullest: Int, most: Int) -> Batching? {
  largest = @portions_in(0)
  if largest == 1 { return none }
  batches = if @batches == 1 { fullest.ceil_div(most) } else { @portions.ceil_div(largest - 1) }
  if batches > @portions { none } else { Batching { ..self, batches } }
}

// What an amount is counted out in: one portion's part if that can be measured, so that the batches
// are in exact proportion, or else what suits the smallest batch.
fn grain_for(amount: Amount, batching: Batching) -> Int {
  claim result > 0 and amount.ticks % result == 0

  part = amount.ticks / batching.portions
  if amount.ticks % batching.portions == 0
      and part % amounts.batch_grain(amount.measure, part) == 0 {
    return part
  }

  least = Int(i128(amount.ticks) * (batching.portions / batching.batches) / batching.portions)
  amounts.batch_grain(amount.measure, least).gcd(amount.ticks)
}

// How many grains the larger batches get between them. Each batch's share is rounded down, and
// what's left over goes to those that lost most by it.
fn grains_for_larger(grains: Int, batching: Batching) -> Int {
  Batching { portions, batches } = batching
  larger = portions % batches
  smaller = batches - larger
  small_share = i128(grains) * (portions / batches)  // These two are multiplied by `portions`.
  large_share = small_share + grains
  kept = Int(large_share / portions) * larger
  left = grains - kept - Int(small_share / portions) * smaller
  kept
    + if large_share % portions >= small_share % portions {
      min(left, larger)
    } else {
      max(left - smaller, 0)
    }
}

// Portion for portion, `part` is no more than a quarter above `other`.
fn is_within_quarter(part: Amount, portions: Int, other: Amount, other_portions: Int) -> Bool {
  4 * i128(part.ticks) * other_portions <= 5 * i128(other.ticks) * portions
}

// It's enough to compare the most that one size of batch gets with the least that another does.
proof fn between_extremes(
  part: Int,
  most: Int,
  portions: Int,
  other: Int,
  least: Int,
  other_portions: Int,
) {
  require part <= most and least <= other and portions > 0 and other_portions > 0
  require 4 * most * other_portions <= 5 * least * portions
  claim 4 * part * other_portions <= 5 * other * portions
}

// Divides an amount among the batches, in proportion to their portions. Returns none if it's too
// small to be measured out fairly for each.
pub fn Batching.split(self, amount: Amount) -> List<Amount>? {
  claim if result is some(parts) {
    parts.size == @batches and parts.sum(part => part.ticks) == amount.ticks
  }

  claim if result is some(parts) {
    every part in parts { part.measure == amount.measure }
  }

  // Portion for portion, no batch gets over a quarter more than another.
  claim if result is some(parts) {
    every a in 0..@batches, b in 0..@batches {
      4 * parts[a].ticks * @portions_in(b) <= 5 * parts[b].ticks * @portions_in(a)
    }
  }

  if @is_even() { return amount.split(@batches) }
  step = grain_for(amount, self)
  ticks = grains_for_larger(amount.ticks / step, self) * step
  if not 0 < ticks < amount.ticks { return none }

  (size, larger) = (@portions / @batches, @portions % @batches)
  large = try Amount { ..amount, ticks }.split_in_grains(larger, step)
  small =
    try Amount { ..amount, ticks: amount.ticks - ticks }.split_in_grains(@batches - larger, step)
  parts = large + small
  is_fair = is_within_quarter(parts[0], size + 1, parts[@batches - 1], size)
    and is_within_quarter(parts[larger], size, parts[larger - 1], size + 1)
  if not is_fair { return none }

  prove every a in 0..@batches, b in 0..@batches {
    4 * parts[a].ticks * @portions_in(b) <= 5 * parts[b].ticks * @portions_in(a)
  } by {
    spec most = parts[if a < larger { 0 } else { larger }].ticks
    spec least = parts[if b < larger { larger - 1 } else { @batches - 1 }].ticks
    between_extremes(parts[a].ticks, most, @portions_in(a), parts[b].ticks, least, @portions_in(b))
  }

  parts
}
