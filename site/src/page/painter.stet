// Turns the page's state into a frame of the map.
import graphics
import ../map/scene { Scene, Shot }
import ../rules/city { Stop }
import ../rules/day { Period }
import ../rules/plan { Plan }
import ../rules/town { Town }
import ./focus { Focus }
import ./map_view
import ./planner
import ./world { Speed }

// A delta is slow to weave, so `woven_for` remembers what the scene's was made from.
pub type Painter { scene: Scene, woven_for: (Focus, Plan, Period)? = none }

pub fn Painter.new() -> Painter { Painter { scene: Scene() } }

pub fn Painter.paint(edit self, town: Town, now: F64, seconds: F64) {
  canvas = map_view.screen else return
  wanted = (focus.current, planner.plan, focus.period)
  if @woven_for != wanted {
    @scene.show_delta(focus.revealed, floods: @woven_for.map(it => it.0) != focus.current)
    @woven_for = wanted
  }

  graphics.resize_to_display(canvas)
  @scene.draw(canvas, town, Shot {
    camera: map_view.camera,
    now,
    seconds: F32(seconds),
    haste: F32(max(world.speed.pace / Speed.normal.pace, 1.0).sqrt()),
    plan: focus.plan_on_map,
    featured: focus.drawing_color,
    lit: focus.neighborhoods,
    pinned: Stop.all.filter(stop => stop == map_view.hovered or focus.stops.has(stop)),
  })
}
