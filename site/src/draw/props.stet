// Paints the things that stand in a room.
import vectors { vec2 }
import ../rules/floor { Point }
import ../world/level { Prop }
import ./color { Color }
import ./figure { iron }
import ./lettering { Board, paint_board }
import ./sprite { Sprite, paint_sprite }
import ./stage { Stage }

const ground = vec2(0.0, 0.0)
const terracotta = Color("#c4643f")
const bark = Color("#5d3b2e")
const dark_leaves = Color("#24664a")
const pale_leaves = Color("#398557")
const orange = Color("#ff9a2b")
const cobalt = Color("#2553b0")
const porcelain = Color("#eef3ff")

pub fn paint_prop(stage: Stage, prop: Prop) {
  match prop.kind {
    :tree => paint_sprite(stage, prop.position, tree)
    :lamp => paint_sprite(stage, prop.position, lamp)
    :urn => paint_sprite(stage, prop.position, urn)
    :sign(words, facing) => paint_sign(stage, prop.position, words, facing)
  }
}

fn tree(sprite: Sprite) {
  sprite.line([vec2(0.0, 0.3), vec2(0.0, 1.6)], 0.055, bark)
  pot = [(0.25, 0.44), (0.25, 0.36), (0.22, 0.36), (0.17, 0.0), (0.1, -0.025), (0.0, -0.03)]
  sprite.turned_shape(ground, pot, terracotta)
  for (x, y) in [(-0.2, 1.68), (0.2, 1.68), (0.0, 1.58)] {
    sprite.disc(vec2(x, y), 0.25, dark_leaves)
  }

  for (x, y) in [(-0.15, 1.86), (0.15, 1.86), (0.0, 1.99)] {
    sprite.disc(vec2(x, y), 0.22, pale_leaves)
  }

  // A sprite isn't mirrored along with its room, so the fruit hangs the same on both sides.
  for (x, y) in [(0.0, 1.74), (0.29, 1.66), (0.16, 1.96), (0.11, 1.48)] {
    for side in [-x, x] { sprite.disc(vec2(side, y), 0.042, orange) }
  }
}

fn lamp(sprite: Sprite) {
  post = [(0.022, 1.95), (0.03, 0.5), (0.06, 0.42), (0.07, 0.08), (0.12, 0.0), (0.0, -0.02)]
  sprite.turned_shape(ground, post, iron)
  sprite.lantern(vec2(0.0, 2.1), 0.15, iron)
}

fn urn(sprite: Sprite) {
  neck = [(0.15, 0.95), (0.1, 0.88), (0.1, 0.8), (0.19, 0.73), (0.245, 0.64), (0.26, 0.54)]
  foot = [(0.245, 0.42), (0.19, 0.24), (0.12, 0.08), (0.16, 0.0), (0.0, -0.03)]
  sprite.turned_shape(ground, neck[..] + foot, cobalt)
  sprite.turned_shape(ground, [(0.245, 0.64), (0.252, 0.6)], porcelain)
  for x in [-0.19, -0.1, 0.0, 0.1, 0.19] { sprite.disc(vec2(x, 0.51), 0.024, porcelain) }
}

fn paint_sign(stage: Stage, position: Point, words: Str, facing: Point) {
  paint_sprite(stage, position, sprite => {
    sprite.turned_shape(ground, [(0.02, 0.9), (0.02, 0.05), (0.13, 0.0), (0.0, -0.02)], iron)
  })

  board = sign_board(position, facing, stage.eye.position)
  paint_board(stage.without_gloom(), board, words.split(' ').list().map(word => Text(word)), 0.16)
}

// A sign has the same words on both of its sides.
fn sign_board(position: Point, facing: Point, reader: Point) -> Board {
  is_in_front = (reader - position).dot(facing) > 0.0
  Board { position, height: 0.95, facing: if is_in_front { facing } else { -facing } }
}
