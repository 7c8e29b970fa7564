test "zooming keeps the same place under the pointer" {
  var camera = Camera {}
  held = camera.to_map(400.0, 250.0)
  camera.follow(Motion { x: 400.0, y: 250.0, scale: 3.0 })
  expect camera.zoom == 3 and (camera.to_screen(held) - vec2(400, 250)).length() < 0.01
}

test "the city can't be dragged out of sight" {
  var camera = Camera { zoom: 2 }
  camera.follow(Motion { x: 0.0, y: 0.0, dx: 9000.0, dy: 9000.0 })
  expect camera.center.x > 0 and camera.center.y > 0
  camera.follow(Motion { x: 0.0, y: 0.0, scale: 0.0 })
  expect camera == Camera {}
}
