// The equipment list, and what the steps call each bowl and pan.
import ./amounts { Amount }
import ./cookware { Vessel }
import ./english
import ./plan { Plan }

pub type Equipment {
  kitchen: [Vessel],
  vessels: List<Int> = [],  // In the order that they're first used.
  others: List<Text> = [],
}

pub fn Equipment.new(kitchen: [Vessel], plans: [Plan]) -> Equipment {
  var equipment = Equipment { kitchen }
  for plan in plans {
    for step in plan.steps {
      :cook(index, placement) = step.action else continue
      match placement?.clearing?.to {
        some(:vessel(vessel, _)) => equipment.vessels.push_unique(vessel)
        some(:rack) => equipment.others.push_unique("wire rack")
        some(:serving_dish) => equipment.others.push_unique("serving dishes")
        none => {}
      }

      if placement is some(place) { equipment.vessels.push_unique(place.vessel) }
      tool = plan.work.jobs[index].instruction.verb.tool
      if not tool.is_empty() { equipment.others.push_unique(tool) }
    }
  }

  equipment
}

fn Equipment.identical_to(self, vessel: Int) -> List<Int> {
  @vessels.filter(other => @kitchen[other].name == @kitchen[vessel].name)
}

// Returns "the large bowl", or if the method uses several, "the second large bowl".
pub fn Equipment.name(self, vessel: Int) -> Text {
  identical = @identical_to(vessel)
  if identical.size == 1 { return "the {@kitchen[vessel].name}" }
  position = identical.find(vessel) else panic("the plans use this vessel")
  "the {english.ordinal(position + 1)} {@kitchen[vessel].name}"
}

// Returns "in the large bowl" or "on the baking tray".
pub fn Equipment.location(self, vessel: Int) -> Text {
  "{@kitchen[vessel].kind.preposition} {@name(vessel)}"
}

pub fn Equipment.list(self) -> List<Text> {
  cookware = @vessels.filter_map(index => {
    identical = @identical_to(index)
    if identical[0] != index { return none }
    vessel = @kitchen[index]
    name = if identical.size == 1 {
      vessel.name
    } else {
      "{identical.size} {english.plural(vessel.name)}"
    }

    "{name} ({Amount { measure: :volume, ticks: vessel.capacity }.text()})"
  })

  cookware + @others
}
