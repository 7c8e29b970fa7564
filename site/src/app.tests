import shading { Vec2, vec2 }
import test_tabs { open_tab }
import ./looking { Viewer }
import ./rules/city { Stop }

with test_tabs

fn between(from: Stop, to: Stop, share: F32 = 0.5) -> Vec2 { from.at().mix(to.at(), share) }

test "the map has water, fields, and each line on its own streets" {
  viewer = Viewer()
  (river, field) = (viewer.color_at(vec2(77, 30)), viewer.color_at(vec2(1, 104)))
  expect river.b > river.r + 40 and field.g > field.b + 20
  expect viewer.shows_line(:yellow, between(:library, :toll_house))
  expect viewer.shows_line(:blue, between(:stadium, :ferry))
  expect not viewer.shows_line(:blue, between(:saltings, :stadium))
}

test "a browser with no GPU is told so" {
  expect open_tab("/").is_visible("This page needs WebGPU.")
}
