// The rules that a method has to follow, as checks on a plain record of what happens in the
// kitchen. Each check is proved to pass exactly when its rule holds. They know nothing about how
// the method was planned.

pub type Event =
  | made(mixture: Int)  // One batch of it is ready.
  | used(mixture: Int, parts: Size)
  | put(vessel: Int, mixture: Int, is_stored: Bool)  // It's either stored there or worked on there.
  | emptied(vessel: Int)

// How many batches make a mixture, and how many parts all of it is.
pub data Whole { batches: Int, parts: Int }

pub spec fn batches_made(events: [Event], mixture: Int) -> Int {
  events.count(event => event is :made(id) and id == mixture)
}

pub spec fn parts_used(events: [Event], mixture: Int) -> Int {
  events.sum(event => if event is :used(id, parts) and id == mixture { parts } else { 0 })
}

// Whenever any of a mixture is used, every batch of it is ready.
pub spec fn nothing_used_early(events: [Event], wholes: [Whole]) -> Bool {
  every at in 0..events.size {
    if events[at] is :used(mixture, _) {
      0 <= mixture < wholes.size and batches_made(events[..at], mixture) == wholes[mixture].batches
    }
  }
}

// The shares of each mixture come to exactly all of it.
pub spec fn everything_used_up(events: [Event], wholes: [Whole]) -> Bool {
  every mixture in 0..wholes.size { parts_used(events, mixture) == wholes[mixture].parts }
}

// Whether what was put in a vessel at `from` has left it before `to`.
spec fn has_left(events: [Event], wholes: [Whole], from: Int, to: Int) -> Bool {
  0 <= from <= to <= events.size
    and events[from] is :put(vessel, mixture, _)
    and 0 <= mixture < wholes.size
    and (parts_used(events[..to], mixture) >= wholes[mixture].parts
      or any at in from..to { events[at] is :emptied(other) and other == vessel })
}

// Before anything goes into a vessel, all that went in earlier has left. The one exception is that
// the batches of a mixture may be stored together.
pub spec fn no_vessel_shared(events: [Event], wholes: [Whole]) -> Bool {
  every later in 0..events.size, earlier in 0..later {
    if events[earlier] is :put(vessel, first, _)
        and events[later] is :put(again, second, is_stored)
        and again == vessel {
      has_left(events, wholes, earlier, later) or (is_stored and first == second)
    }
  }
}

// Only the mixtures that `wholes` lists go into vessels.
pub spec fn puts_are_known(events: [Event], wholes: [Whole]) -> Bool {
  every event in events {
    if event is :put(_, mixture, _) { 0 <= mixture < wholes.size }
  }
}

// The mixture was put in the vessel at `from`, and the vessel wasn't emptied before `to`.
spec fn is_still_there(events: [Event], vessel: Int, mixture: Int, from: Int, to: Int) -> Bool {
  0 <= from < to <= events.size
    and events[from] is :put(place, id, _)
    and place == vessel
    and id == mixture
    and every at in from..to { not (events[at] is :emptied(other) and other == vessel) }
}

pub fn is_in_order(events: [Event], wholes: [Whole]) -> Bool {
  claim result == nothing_used_early(events, wholes)

  var made = List.filled(wholes.size, 0)
  for at, event in events {
    invariant every mixture in 0..wholes.size {
      made[mixture] == batches_made(events[..at], mixture)
    }

    if event is :made(mixture) { made[mixture] += 1 }
    if event is :used(mixture, _) and made[mixture] != wholes[mixture].batches { return false }
  }

  true
}

pub fn is_all_used(events: [Event], wholes: [Whole]) -> Bool {
  claim result == everything_used_up(events, wholes)

  var used = List.filled(wholes.size, 0)
  for at, event in events {
    invariant every mixture in 0..wholes.size { used[mixture] == parts_used(events[..at], mixture) }

    if event is :used(mixture, parts) { used[mixture] += parts }
  }

  every mixture in 0..wholes.size { used[mixture] == wholes[mixture].parts }
}

pub fn keeps_vessels_apart(events: [Event], wholes: [Whole], vessel_count: Size) -> Bool {
  claim result == (puts_are_known(events, wholes) and no_vessel_shared(events, wholes))

  var used = List.filled(wholes.size, 0), holding = List<Int?>.filled(vessel_count, none)
  spec var put_at = List.filled(vessel_count, 0)
  for at, event in events {
    invariant every mixture in 0..wholes.size { used[mixture] == parts_used(events[..at], mixture) }
    invariant every earlier in 0..at {
      if events[earlier] is :put(vessel, mixture, _) {
        0 <= vessel < vessel_count
          and 0 <= mixture < wholes.size
          and (holding[vessel] == mixture or has_left(events, wholes, earlier, at))
      }
    }

    // What a vessel holds really was put there, and hasn't been emptied out since.
    invariant put_at.size == vessel_count and holding.size == vessel_count
    invariant every vessel in 0..vessel_count {
      if holding[vessel] is some(held) { is_still_there(events, vessel, held, put_at[vessel], at) }
    }

    match event {
      :made(_) => {}
      :used(mixture, parts) => used[mixture] += parts
      :emptied(vessel) => holding[vessel] = none
      :put(vessel, mixture, is_stored) => {
        if not 0 <= mixture < wholes.size { return false }
        if holding[vessel] is some(held)
            and used[held] < wholes[held].parts
            and not (is_stored and held == mixture) {
          return false
        }

        holding[vessel] = mixture
        spec put_at = put_at.with_item_at(vessel, at)
      }
    }
  }

  true
}

// What was last put in a vessel, unless it's been emptied since.
pub spec fn last_put(events: [Event], vessel: Int) -> Int? {
  last = events.last() else return none
  match last {
    :put(place, mixture, _) if place == vessel => mixture
    :emptied(place) if place == vessel => none
    else => last_put(events[..events.size - 1], vessel)
  }
}

// The rules again, an event at a time, for proofs about the code that makes a record.
pub spec fn is_allowed(events: [Event], wholes: [Whole]) -> Bool {
  last = events.last() else return true
  earlier = events[..events.size - 1]
  is_allowed(earlier, wholes) and can_follow(earlier, wholes, last)
}

pub spec fn can_follow(earlier: [Event], wholes: [Whole], event: Event) -> Bool {
  match event {
    :used(mixture, _) => wholes.get(mixture)?.batches == batches_made(earlier, mixture)
    :put(vessel, mixture, is_stored) => {
      held = last_put(earlier, vessel) else return true
      (is_stored and held == mixture)
        or (wholes.get(held) is some(whole) and parts_used(earlier, held) >= whole.parts)
    }
    :made(_) | :emptied(_) => true
  }
}

// A record that follows the rules as a whole follows them an event at a time.
pub proof fn rules_allow(events: [Event], wholes: [Whole], to: Int) {
  require nothing_used_early(events, wholes) and no_vessel_shared(events, wholes)
  require 0 <= to <= events.size
  claim is_allowed(events[..to], wholes)

  if to == 0 { return }
  rules_allow(events, wholes, to - 1)
}
