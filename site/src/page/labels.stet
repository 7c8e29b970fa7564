// The names that lie over the map.
import shading { Vec2, vec2 }
import ../rules/city { Neighborhood }
import ./focus
import ./map_view

// Most names sit in the middle of their neighborhoods. These would hide a busy street there.
fn label_place(neighborhood: Neighborhood) -> Vec2 {
  match neighborhood {
    :highfield => vec2(17, 4)
    :old_town => vec2(71, 60)
    :exchange => vec2(89, 59.5)
    :eel_island => vec2(87, 88.5)
    :docks => vec2(133, 69)
    else => neighborhood.center()
  }
}

pub view Labels() {
  for neighborhood in Neighborhood.all {
    at = map_view.camera.to_screen(label_place(neighborhood))
    <button
      class="plain neighborhood"
      style.left="{at.x}px"
      style.top="{at.y}px"
      aria-pressed={focus.neighborhoods.has(neighborhood)}
      on.click={focus.toggle_neighborhood(neighborhood)}
    >
      {neighborhood.title}
    </button>
  }
}
