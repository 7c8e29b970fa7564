import shading { Vec2, vec2 }
import test_tabs { TestColor, css, open_tab, wait }
import ./looking { Viewer, berthed, is_near }
import ./map/blocks
import ./map/camera { Camera }
import ./map/forecourts
import ./map/landmarks
import ./map/lanes { Lanes }
import ./map/paints
import ./map/people { People }
import ./map/vehicles
import ./page/helpers { drawn_calls, pick, tip, trade_with, try_with, twin_after }
import ./rules/city { Stop }
import ./rules/plan { Color }
import ./rules/samples

with test_tabs

fn between(from: Stop, to: Stop, share: F32 = 0.5) -> Vec2 { from.at().mix(to.at(), share) }

test "the map has water, fields, and each line on its own streets" {
  set_time_limit(10m)
  viewer = Viewer()
  (river, field) = (viewer.color_at(vec2(107, 82)), viewer.color_at(vec2(1, 104)))
  expect river.b > river.r + 40 and field.g > field.b + 20
  expect viewer.shows_line(:yellow, between(:library, :toll_house))
  expect viewer.shows_line(:green, between(:stadium, :ferry))
  expect not viewer.shows_line(:green, between(:saltings, :stadium))
}

fn is_patient(seen: TestColor) -> Bool { is_near(seen, 0xfff7e4, slack: 12) }

test "a bus is where the town says, in its line's color, and shows how full it is" {
  set_time_limit(10m)
  viewer = Viewer()
  town = twin_after(6)
  drawn = vehicles.all(town, Lanes(town.guide.plan), F64(town.now), _ => 1)
  var checked = List<Bool>()
  for id, bus in town.buses {
    (at, heading, riders) = (drawn[id].at, drawn[id].heading, town.crowd.aboard[id].size)
    is_alone = drawn.count(other => (other.at - at).length() < 6) == 1
    progress = F32(bus.progress(F64(town.now)))
    is_on_the_straight = progress > 0.4 and bus.started < town.now - 6 and bus.until > town.now + 6
    if not (is_alone and is_on_the_straight) { continue }

    expect (at - between(bus.from, bus.to, progress)).length() < 4
    expect viewer.shows_line(bus.service.color, at + heading.perpendicular() * 0.69)
    if riders < 12 or riders > 21 {
      expect is_patient(viewer.color_at(at)) == (riders > 21)
      checked.push(riders > 21)
    }
  }

  expect checked.has(true) and checked.has(false)
}

test "buses that stand at one stop can each be seen" {
  set_time_limit(10m)
  plan = samples.beach_shuttle()
  viewer = Viewer(plan: plan)
  viewer.tab.click("Pause")
  viewer.look_after(2s)

  // The town had run for this long when it was paused.
  town = twin_after(9, plan: plan)
  drawn = berthed(town)
  standing = List.filled_by(60, id => id).filter(id => town.buses[id].is_standing)
  expect standing.size >= 20
  for id in standing {
    // A bus's side is under three pixels wide, and on a slant some of those blend with its edge.
    (at, heading) = (drawn[id].at, drawn[id].heading)
    for side in [F32(-0.69), 0.69] {
      expect any k in -2..=2 {
        viewer.shows_line(:red, at + heading.perpendicular() * side + heading * (F32(k) * 0.3))
      }
    }
  }
}

test "riders queue beside their stop, and those whom a full bus has left are red" {
  set_time_limit(10m)
  viewer = Viewer()
  viewer.look_after(1s)
  (early, late) = (twin_after(20), twin_after(70))
  var checked = List<Bool>()
  for stop in Stop.all {
    queue = early.crowd.queue(stop)
    if not late.crowd.queue(stop).starts_with(queue) { continue }

    // The last row is still filling, and its riders may be shuffling along.
    places = forecourts.at(stop).places(late.crowd.queue(stop).size)
    for k in 0..min(queue.size - 6, 8) {
      seen = viewer.color_at(places[k])
      expect if queue[k].was_left_behind { is_near(seen, 0xff3559) } else { is_patient(seen) }
      checked.push(queue[k].was_left_behind)
    }
  }

  expect checked.has(true) and checked.has(false)
}

fn brightness(seen: TestColor) -> Int { seen.r + seen.g + seen.b }

test "people walk beside the streets that have no bus for them" {
  set_time_limit(10m)
  viewer = Viewer()
  viewer.look_after(1s)
  town = twin_after(58)
  var figures = People()
  figures.follow(town.crowd, List.filled(60, Vec2.zero()), F64(town.now), seconds: 9)
  figures.follow(town.crowd, List.filled(60, Vec2.zero()), F64(town.now), seconds: 9)

  // No line runs from Quarry down to Beehives, so anyone along that road is on foot.
  walkers = figures.dots(1)
    .map(dot => dot.from)
    .filter(at => 7 < at.x < 13 and (38 < at.y < 46 or 56 < at.y < 65))
  expect walkers.size >= 2
  expect walkers.all(at => any k in 0..9 {
    viewer.color_at(at + vec2(0, F32(k - 4) * 0.12)).b > 215
  })
}

test "roofs and trees fill the blocks, and night darkens them but not the lines or the stadium" {
  set_time_limit(10m)
  viewer = Viewer()
  house = blocks.fill().first_where(it => it.shape == :gabled and it.neighborhood == :highfield)
    else panic("no house")

  // A tree in the country is never hidden by a queue.
  tree = blocks.fill()
      .first_where(it => it.shape == :tree and 0 < it.at.x < 3 and 0 < it.at.y < 100)
    else panic("no tree")
  (roof, leaves) = (viewer.color_at(house.at), viewer.color_at(tree.at))
  expect roof.r > roof.g + 25 and leaves.g > leaves.r + 10 and leaves.g < 200

  viewer.tab.set_frame_rate(4)
  viewer.tab.click("Fastest")
  viewer.look_after(20s)
  expect brightness(viewer.color_at(tree.at)) < brightness(leaves) / 3
  expect viewer.color_at(landmarks.stadium + vec2(1.5, 0.5)).g > 120
  expect [0.3, 0.5, 0.7].any(
    share => viewer.shows_line(:yellow, between(:library, :toll_house, F32(share)))
  )
}

// The most that one hue stands out, anywhere across a street.
fn strongest(viewer: Viewer, from: Stop, to: Stop, hue: fn(TestColor) -> Int) -> Int {
  across = (to.at() - from.at()).normalize_or_zero().perpendicular()
  List
      .filled_by(21, k => hue(viewer.color_at(between(from, to) + across * F32(k - 10) * 0.45)))
      .max()
    else 0
}

fn redness(seen: TestColor) -> Int { seen.r - seen.g }
fn greenness(seen: TestColor) -> Int { seen.g - seen.b }

test "a neighborhood's delta runs along the lines that its people take, until it's put away" {
  set_time_limit(10m)
  viewer = Viewer()
  field = viewer.color_at(vec2(1, 104))
  viewer.tab.click("The Orchards")
  viewer.look_after(3s)
  expect brightness(viewer.color_at(vec2(1, 104))) < brightness(field) / 4
  expect strongest(viewer, :orchard_green, :cider_press, redness) > 100
  expect strongest(viewer, :fish_stairs, :eel_point, greenness) > 50

  // Those who are going to Larkrise all cross by the central bridge.
  viewer.tab.click(css(".destinations button", showing: "Larkrise"))
  viewer.look_after(3s)
  expect strongest(viewer, :orchard_green, :cider_press, redness) > 100
  expect strongest(viewer, :fish_stairs, :eel_point, greenness) < 25

  // A tap on Larkrise's roofs moves the source there, and the water takes time to cross the city.
  viewer.tap(vec2(132, 20))
  viewer.look_after(300ms)
  expect strongest(viewer, :orchard_green, :cider_press, redness) < 50
  expect strongest(viewer, :heath, :allotments, redness) > 60

  viewer.tap(vec2(125, 108))
  viewer.look_after(2s)
  expect (brightness(viewer.color_at(vec2(1, 104))) - brightness(field)).abs() < 10
}

test "a tap on a stop names it, and pins it and its destination on the map" {
  set_time_limit(10m)
  viewer = Viewer()
  viewer.tap(Stop.market.at())
  viewer.tab.type("Going to", "pier")
  viewer.look_after(2s)
  expect viewer.tab.texts(css(".map .stop")) == ["Market", "Pier"]
  expect is_near(viewer.color_at(Stop.pier.at() + vec2(1.1, 0)), 0xffffff, slack: 5)
  expect brightness(viewer.color_at(Stop.heath.at() + vec2(1.1, 0))) < 300

  // The next stop keeps the destination.
  viewer.tap(Stop.lido.at())
  expect viewer.tab.texts(css(".map .stop")) == ["Pier", "Lido"]
}

fn drag_through(viewer: Viewer, stops: [Stop]) {
  viewer.point_at(stops[0].at())
  viewer.tab.pointer_down()
  for stop in stops[1..] { viewer.point_at(stop.at()) }
  viewer.tab.pointer_up()
}

test "a line is drawn by tapping and dragging, and then its buses come to run on it" {
  set_time_limit(10m)
  viewer = Viewer()
  viewer.tab.click("Draw a new line")
  viewer.tap(Stop.quarry.at())
  drag_through(viewer, [:pear_lane, :beehives, :dunes])
  viewer.look_after(0s)
  expect drawn_calls(viewer.tab) == ["Quarry", "Pear Lane", "Beehives", "Dunes"]
  expect viewer.shows_line(:pink, between(:beehives, :dunes))
  expect not viewer.shows_line(:yellow, between(:library, :toll_house))

  viewer.tab.click("Open the line")
  viewer.tab.click("Fastest")
  viewer.look_after(5s)
  expect tip(viewer.tab, css("li:last-child .gauge"))?.starts_with("0%") == false
}

test "a drag from one call to the next sends the line that way" {
  set_time_limit(10m)
  viewer = Viewer()
  pick(viewer.tab, "Red")
  for stop in [Stop.bridgefoot, Stop.exchange] { viewer.tap(stop.at()) }
  drag_through(viewer, [:market, :fish_stairs, :eel_point, :customs_house, :mint])
  drag_through(viewer, [:orchard_green, :pavilion, :dunes, :beehives])
  expect drawn_calls(viewer.tab) == [
    "Beehives", "Dunes", "Pavilion", "Orchard Green", "Cider Press", "Cathedral", "Market",
    "Fish Stairs", "Eel Point", "Customs House", "Mint", "Gasworks",
  ]

  // One drag can do that twice.
  viewer.tab.click("Put away")
  pick(viewer.tab, "Red")
  drag_through(viewer, [
    :cider_press, :highfield, :college_gate, :cathedral, :clock_tower, :fish_stairs, :market,
  ])
  expect drawn_calls(viewer.tab) == [
    "Beehives", "Orchard Green", "Cider Press", "Highfield Cross", "College Gate", "Cathedral",
    "Clock Tower", "Fish Stairs", "Market", "Bridgefoot", "Exchange Square", "Mint", "Gasworks",
  ]
}

test "a new line is drawn on the map even while the locks leave no bus for it" {
  set_time_limit(10m)
  viewer = Viewer(plan: samples.beach_shuttle())
  for button in ["Lock Red", "Draw a new line"] { viewer.tab.click(button) }
  for stop in [Stop.beehives, Stop.dunes] { viewer.tap(stop.at()) }
  viewer.look_after(0s)
  expect viewer.tab.is_disabled("Open the line")
  expect viewer.shows_line(:orange, between(:beehives, :dunes))
}

test "while a line is drawn, the others are dimmer but keep their colors" {
  set_time_limit(10m)
  viewer = Viewer()
  viewer.tab.click("Draw a new line")
  viewer.look_after(0s)
  alone: List<(Color, Stop, Stop)> = [
    (:red, :beehives, :orchard_green),
    (:orange, :heath, :allotments),
    (:yellow, :library, :toll_house),
    (:green, :windmill, :highfield),
    (:teal, :saltings, :lido),
    (:blue, :pavilion, :dunes),
    (:violet, :ropewalk, :shipyard),
  ]
  for (color, from, to) in alone {
    // Each part of the color is about seven tenths of the line's own. A bus may be in the way.
    dimmed = [16, 8, 0].sum(bits => (Int(paints.hex(color) >> bits) & 255) * 7 / 10 * 2.pow(bits))
    expect [0.3, 0.5, 0.7].any(
      share => is_near(viewer.color_at(between(from, to, F32(share))), u32(dimmed), slack: 20)
    )
  }
}

test "the map is drawn again after the GPU is lost, and the town has gone on meanwhile" {
  set_time_limit(10m)
  viewer = Viewer()

  // Drawing stays on, since the land is surveyed on the first frame that has a GPU.
  viewer.tab.set_gpu_drawing(true)
  viewer.tab.set_frame_rate(4)
  viewer.tab.lose_gpu(missing_for: 7s)
  wait(9s)
  river = viewer.color_at(vec2(107, 82))
  expect river.b > river.r + 40
  expect viewer.tab.is_visible("Mon 17:21")
}

test "the map is drawn again if the GPU went and came back while the tab was hidden" {
  set_time_limit(10m)
  viewer = Viewer()
  viewer.tab.set_gpu_drawing(true)
  viewer.tab.set_frame_rate(4)
  viewer.tab.hide()
  viewer.tab.lose_gpu(missing_for: 1s)
  wait(9s)
  viewer.tab.show()
  wait(1s)
  river = viewer.color_at(vec2(107, 82))
  expect river.b > river.r + 40
}

test "the map zooms about its middle, and follows a drag" {
  set_time_limit(10m)
  viewer = Viewer()
  viewer.tab.click("Zoom in")
  viewer.point_at(vec2(75, 90))
  viewer.tab.pointer_down()
  viewer.point_at(vec2(75, 30))
  viewer.tab.pointer_up()
  viewer.look_after(0s)

  // At twice the size, a drag across 60 of the old units moves the map by 30.
  moved = Viewer { ..viewer, camera: Camera { ..viewer.camera, zoom: 2, center: vec2(75, 85) } }
  pitch = moved.color_at(landmarks.stadium + vec2(1.5, 0.5))
  expect pitch.g > pitch.r + 50
}

test "the README's example runs as shown" {
  set_time_limit(5m)
  tab = open_tab("/")
  tab.set_frame_rate(4)
  for button in ["The Orchards", "Cider Press"] { tab.click(button) }
  tab.type("Going to", "exchange")
  expect tab.is_visible("Take Orange or Red, whichever comes first. Expect 17.8 min in all.")
  expect tab.texts(css(".offers .share")) == ["46% board", "54% board"]
  expect tab.texts(css(".scores b"))[1] == "28.7 min"

  trade_with(tab, "green")
  for _ in 0..6 { tab.click("Add a bus to Orange") }
  expect tab.texts(css(".name"))[1] == "Orange every 4.3 min"
  expect tab.is_visible("Take Orange or Red, whichever comes first. Expect 16.4 min in all.")
  expect tab.texts(css(".offers .share")) == ["61% board", "39% board"]
  expect tab.texts(css(".scores b"))[1] == "29.4 min"

  tab.click("Try a day…")
  tab.type("Against", "The first plan")
  try_with(tab, :fair)
  expect tab.is_visible("Your plan is 4.9 min worse on the average journey.")
  expect tab.texts(css(".figures td"))[12..15] == ["Average journey", "31.8 min", "26.9 min"]
  expect tab.texts(css(".places b"))[0] == "Violet toward Shipyard at Boathouse"
}

test "no sequence of clicks makes the page panic" {
  set_time_limit(10m)
  tab = open_tab("/")
  tab.set_frame_rate(2)
  tab.run_random_steps(120)
}

test "the page fits a phone" {
  tab = open_tab("/")
  tab.resize(390, 800)
  for label in ["Old Town", "Market", "Draw a new line"] {
    tab.click(label)
    expect not tab.overflows_horizontally(css("html"))
  }
}

test "a browser with no GPU is told so" {
  expect open_tab("/").is_visible("The map needs a browser with WebGPU.")
}
