import vectors { vec2 }
import ../rules/room { Room }
import ../rules/samples { is_close, oblong, plain }

// The room is 6 m by 4 m, with doorways in its south and north walls only.
fn facades() -> List<Facade> {
  facades_of(Floor(Room.joined(oblong(has_open_ends: false), [plain(0, 2)]) else panic("refused")))
}

fn settle(x: F64, y: F64) -> Point {
  pushed_clear(vec2(x, y), 0.25, facades().flat_map(facade => facade.obstacles()))
    else panic("wedged")
}

test "faces meet inside the corners, and only open walls have doorways" {
  expect is_close(facades()[0].start, vec2(-2.78, -1.78))
  expect is_close(facades()[0].end, facades()[1].start)
  expect facades().map(facade => facade.door_width) == [2.3, none, 2.3, none]
}

test "a doorway is clear, but a solid wall, a pier and a jamb push back" {
  expect is_close(settle(0.0, 2.05), vec2(0.0, 2.05))
  expect is_close(settle(2.6, 0.0), vec2(2.53, 0.0))
  expect is_close(settle(2.0, 1.6), vec2(2.0, 1.53))
  expect is_close(settle(1.0, 1.95), vec2(0.9, 1.95))
}

test "there's no place to stand in a gap that's too narrow" {
  posts = [vec2(-0.2, 0.0), vec2(0.2, 0.0)].map(post => Obstacle { start: post, end: post })
  expect pushed_clear(vec2(0.0, 0.01), 0.25, posts) is none
}
