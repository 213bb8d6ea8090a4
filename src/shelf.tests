import ./expansion
import ./samples { for_two }

// Does the jobs in the order that they're listed, and says where each run starts.
fn placements(body: Str, kitchen_file: Str, preference: Preference = :reuse) -> List<Text> {
  kitchen = cookware.parse(kitchen_file)
  work = expansion.expand(for_two(body), kitchen, 2)
  var shelf = Shelf(kitchen, work, preference), found = List<Text>(), vessel = 0
  for at, job in work.jobs {
    if job.site is :worktop {
      shelf.start(job, none)
      continue
    }

    var place = Placement { vessel }
    if job.site is :new_vessel(kind) {
      place = shelf.find(job, kind, work.rooms()[at]) else return found + ["stuck"]
      moved = match place.clearing?.to {
        none => ""
        some(:vessel(index, _)) => "empty into {kitchen[index].name}, "
        some(other) => "empty onto {other}, "
      }

      found.push(
        "{moved}{if place.needs_washing { "wash " } else { "" }}{kitchen[place.vessel].name}"
      )
    }

    vessel = place.vessel
    shelf.start(job, place)
    shelf.finish(vessel)
  }

  found
}

test "a bowl is washed and reused once it's empty, unless the smallest is preferred" {
  body = "fry for 1 min as cream: whisk: 1500 ml milk\nserve\n  the cream\n  mash: 1 apple"
  kitchen = "big bowl, 2 l\nsmall bowl, 1 l\nfrying pan, 2 l"
  expect placements(body, kitchen) == ["big bowl", "frying pan", "wash big bowl"]
  expect placements(body, kitchen, :smallest) == ["big bowl", "frying pan", "small bowl"]
}

test "batches are gathered in a bowl, or go straight to the table" {
  fried = "fry for 1 min: 3 kg dough"
  kitchen = "small bowl, 1 l\nbig bowl, 3 l\nfrying pan, 1 l"
  expect placements("slice: {fried}", kitchen)
    == ["frying pan", "empty into big bowl, frying pan", "empty into big bowl, frying pan"]
  expect placements(fried, kitchen)[1] == "empty onto serving_dish, frying pan"
  expect placements("slice: {fried}", "frying pan, 1 l") == ["frying pan", "stuck"]
}

test "a cake is turned out onto a rack" {
  expect placements("slice: cool for 1 h: bake for 1 h at 180 C: 2 kg dough", "cake tin, 1 l")
    == ["cake tin", "empty onto rack, cake tin"]
}

test "a puree isn't turned out onto a rack" {
  body = "heat\n  blend in cake tin\n    bake for 1 h at 180 C: 2 kg tomatoes\n    500 ml stock"
  expect placements(body, "cake tin, 1.5 l\nsaucepan, 4 l\nbowl, 3 l")[1]
    == "empty into bowl, cake tin"
}

test "a reserved share keeps its bowl, and the last share is used where it is" {
  body = "whisk as egg: 4 eggs\nserve\n  beat: half of the egg\n  whisk: the rest of the egg"
  expect placements(body, "big bowl, 2 l\nsmall bowl, 1 l")
    == ["small bowl", "big bowl", "small bowl"]
  expect placements(body, "bowl, 2 l") == ["bowl", "stuck"]
}
