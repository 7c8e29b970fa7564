// The names that lie over the map.
import shading { Vec2, vec2 }
import ../rules/city { Neighborhood, Stop }
import ./focus
import ./hotspots { HotspotMarks }
import ./map_view
import ./trials

// Most names sit in the middle of their neighborhoods. These would hide a street or a queue there.
fn label_place(neighborhood: Neighborhood) -> Vec2 {
  match neighborhood {
    :highfield => vec2(17, 4)
    :orchards => vec2(17.5, 54)
    :old_town => vec2(50, 73.5)
    :exchange => vec2(89, 59.5)
    :eel_island => vec2(104, 102)
    :docks => vec2(133, 69)
    else => neighborhood.center()
  }
}

// Every stop is named once there's room, and until then only those that are of interest.
live named: List<Stop> = Stop.all.filter(
  stop => map_view.camera.pixels_per_unit() > 11
    or stop == map_view.hovered
    or focus.stops.has(stop)
)

pub view Labels() {
  for stop in @named {
    at = map_view.camera.to_screen(stop.at() - vec2(0, 2.6))
    <span class="stop" style.left="{at.x}px" style.top="{at.y}px">{stop.title}</span>
  }
  if focus.is_drawing { return }
  for neighborhood in Neighborhood.all {
    at = map_view.camera.to_screen(label_place(neighborhood))
    <button
      class="plain neighborhood"
      style.left="{at.x}px"
      style.top="{at.y}px"
      aria-pressed={focus.neighborhoods.has(neighborhood)}
      on.click={focus.toggle_neighborhood(neighborhood)}
    >
      {neighborhood.title}
    </button>
  }
  if focus.current == :trial and trials.shown is some(shown) {
    <HotspotMarks findings={shown.findings}/>
  }
}
