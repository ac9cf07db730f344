fn is_near(place: Vec2, x: F32, y: F32) -> Bool { (place - vec2(x, y)).length() < 0.01 }

test "the whole map is centered in a wide canvas" {
  camera = Lens { width: 1000, height: 276 }.camera()
  expect is_near(camera.top_left, -160, 0) and is_near(camera.size, 500, 138)
}

test "zooming keeps the same place under the pointer" {
  var lens = Lens { width: 900, height: 690 }
  lens.follow(Motion { x: 300, y: 200, scale: 2 })
  expect is_near(lens.to_map(300, 200), 60, 40) and is_near(lens.camera().size, 90, 69)

  (x, y) = lens.to_screen(vec2(70, 40))
  expect (x - 400).abs() < 0.1 and (y - 200).abs() < 0.1
}

test "a place shows if it's on the canvas, and isn't under the zoom buttons" {
  var lens = Lens { width: 900, height: 690 }
  lens.follow(Motion { x: 450, y: 345, scale: 2 })
  expect [vec2(45, 34.5), vec2(135, 34.5), vec2(45, 103.5), vec2(123, 103), vec2(134, 99)].all(
    place => lens.shows(place)
  )
  expect not [vec2(44.8, 69), vec2(135.2, 69), vec2(90, 34.3), vec2(90, 103.7), vec2(125, 100)].any(
    place => lens.shows(place)
  )
}
