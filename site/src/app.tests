import shading { Vec2, vec2 }
import test_tabs { TestColor, open_tab }
import ./looking { Viewer, is_near }
import ./map/forecourts
import ./map/lanes { Lanes }
import ./map/vehicles
import ./page/world
import ./rules/city { Stop }
import ./rules/guide { Guide }
import ./rules/inherited
import ./rules/town { Town }

with test_tabs

fn between(from: Stop, to: Stop, share: F32 = 0.5) -> Vec2 { from.at().mix(to.at(), share) }

test "the map has water, fields, and each line on its own streets" {
  viewer = Viewer()
  (river, field) = (viewer.color_at(vec2(77, 30)), viewer.color_at(vec2(1, 104)))
  expect river.b > river.r + 40 and field.g > field.b + 20
  expect viewer.shows_line(:yellow, between(:library, :toll_house))
  expect viewer.shows_line(:green, between(:stadium, :ferry))
  expect not viewer.shows_line(:green, between(:saltings, :stadium))
}

// The page's town always has the same seed, so this twin of it says where to look.
fn twin_after(seconds: Int) -> Town {
  var twin = Town(Guide(inherited.plan()), 1)
  twin.run_until(world.opening_time + seconds)
  twin
}

fn is_patient(seen: TestColor) -> Bool { is_near(seen, 0xfff7e4, slack: 12) }

test "a bus is where the town says, in its line's color, and shows how full it is" {
  viewer = Viewer()
  town = twin_after(6)
  drawn = vehicles.all(town, Lanes(town.guide.plan), F64(town.now))
  var checked = List<Bool>()
  for id, bus in town.buses {
    (at, heading, riders) = (drawn[id].at, drawn[id].heading, town.crowd.aboard[id].size)
    is_alone = drawn.count(other => (other.at - at).length() < 6) == 1
    progress = F32(bus.progress(F64(town.now)))
    is_on_the_straight = progress > 0.4 and bus.started < town.now - 6 and bus.until > town.now + 6
    if not (is_alone and is_on_the_straight) { continue }

    expect (at - between(bus.from, bus.to, progress)).length() < 4
    expect viewer.shows_line(bus.service.color, at + heading.perpendicular() * 0.69)
    if riders < 12 or riders > 21 {
      expect is_patient(viewer.color_at(at)) == (riders > 21)
      checked.push(riders > 21)
    }
  }

  expect checked.has(true) and checked.has(false)
}

test "riders queue beside their stop, and those whom a full bus has left are red" {
  viewer = Viewer()
  viewer.look_after(1s)
  (early, late) = (twin_after(20), twin_after(70))
  var checked = List<Bool>()
  for stop in Stop.all {
    queue = early.crowd.queue(stop)
    if not late.crowd.queue(stop).starts_with(queue) { continue }

    // The last row is still filling, and its riders may be shuffling along.
    places = forecourts.at(stop).places(late.crowd.queue(stop).size)
    for k in 0..min(queue.size - 6, 8) {
      seen = viewer.color_at(places[k])
      expect if queue[k].was_left_behind { is_near(seen, 0xff3559) } else { is_patient(seen) }
      checked.push(queue[k].was_left_behind)
    }
  }

  expect checked.has(true) and checked.has(false)
}

test "a browser with no GPU is told so" {
  expect open_tab("/").is_visible("This page needs WebGPU.")
}
