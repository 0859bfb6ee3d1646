// A label over each open chamber, with how many of its ants an offering has reached.
import shading { Camera2d, Vec2, vec2 }
import ../colony/land
import ../colony/nest { ChamberId }
import ../colony/spread { Household }
import ./trace_panel { out_of }

pub view Tallies(households: List<Household>, camera: Camera2d) {
  <ul class="tallies" aria-label="Ants reached in each chamber">
    for household in households key household.chamber {
      percent = (place_of(household.chamber) - camera.top_left) / camera.size * 100
      <li style.left="{F64(percent.x).round_to(2)}%" style.top="{F64(percent.y).round_to(2)}%">
        <span class="sr-only">"{name_of(household.chamber)}: "</span>
        {out_of(household.reach)}
      </li>
    }
  </ul>
}

// Just above the roof, and clear of the tunnels that come in there.
pub fn place_of(id: ChamberId) -> Vec2 {
  chamber = nest.chambers[id]
  across: F32 = if chamber.purpose is :pantry | :cellar {
    0
  } else if is_west(id) {
    -0.4
  } else {
    0.4
  }

  chamber.place(vec2(across, -1)) - vec2(0, 10)
}

fn is_west(id: ChamberId) -> Bool { nest.chambers[id].center.x < land.width / 2 }

fn name_of(id: ChamberId) -> Text {
  (chamber, side) = (nest.chambers[id], if is_west(id) { "west" } else { "east" })
  above = nest.tunnels[nest.ways_up(id)[0]].upper
  match (chamber.purpose, above) {
    (:crowd, some(neighbor)) => "crowd by the {name_of(neighbor)}"
    (:pantry | :nursery, _) => chamber.purpose.name
    else => "{side} {chamber.purpose.name}"
  }
}

expect name_of(0) == "west hall" and name_of(7) == "nursery"
expect name_of(13) == "crowd by the east cellar"
