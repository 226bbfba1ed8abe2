import ../rules/samples { is_close }

// The canvas is the smallest phone's. With a small `spread`, the four seams are all in one spot.
test "however wrong seams crowd together, their letters are apart and on the canvas" (
  x: u8,
  y: u8,
  offsets: [(i8, i8); 12],
) {
  (size, radius, spread) = (vec2(296.0, 190.0), 10.0, each(0.0, 0.2, 1.0))
  points = offsets.map(((right, down)) => {
    place = vec2(F64(x), F64(y)) / 255.0 + vec2(F64(right), F64(down)) / 255.0 * spread
    vec2(place.x.clamp(0.0, 1.0) * size.x, place.y.clamp(0.0, 1.0) * size.y)
  })

  places = places_on_top(
    List.filled_by(4, line => List<Point>() + points[3 * line..3 * line + 3]),
    radius,
    size,
  )
  expect places.size == 4
  for index, place in places {
    expect radius < place.x < size.x - radius and radius < place.y < size.y - radius
    expect places[..index].all(other => (place - other).length() > 2.0 * radius)
  }
}

test "a letter is in the middle of its seam, unless that's seen end on and would be hidden" {
  size = vec2(600.0, 600.0)
  (length, place) = each((200.0, vec2(100.0, 200.0)), (10.0, vec2(122.0, 105.0)))
  line = List.filled_by(11, step => vec2(100.0, 100.0 + length * F64(step) / 10.0))
  expect is_close(places_on_top([line], 20.0, size)[0], place)
}
