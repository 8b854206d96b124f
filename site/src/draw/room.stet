// The walls and the floor, which stay the same throughout a show.
import browser
import math { pi }
import ../rules/season { Venue }
import ../rules/space { Point, Spot, above, point, spot }
import ./brush { Brush, fill, stroke }

pub const gilt = "#c9a45c"

const half_width = 5.2
const back = 3.2
const front = -4.4
const ceiling = 4.4
const tile_size = 0.8

data Decor { wall: Str, wainscot: Str, floor: Str, tile: Str, sky: Str, horizon: Str }

// The colors are in the order of Decor's fields.
table palette(venue: Venue) -> [Str; 6] {
  :fitting  => ["#4a2f45", "#38233a", "#4c3b45", "#574550", "#39386b", "#e09a86"]
  :morning  => ["#44566b", "#334256", "#514c55", "#5e5860", "#8fb6dc", "#fbe6c4"]
  :garden   => ["#27443f", "#1d3431", "#3f4846", "#4b5451", "#4b6c8a", "#d5e4e6"]
  :opera    => ["#581f2b", "#3f1620", "#45343a", "#534044", "#1c1836", "#8a4d62"]
  :midnight => ["#212448", "#181a37", "#34344b", "#3f3f58", "#080a1f", "#33407e"]
}

fn decor_of(venue: Venue) -> Decor {
  [wall, wainscot, floor, tile, sky, horizon] = palette(venue)
  Decor { wall, wainscot, floor, tile, sky, horizon }
}

pub fn draw_room(brush: Brush, venue: Venue, under_lamp: Spot) {
  decor = decor_of(venue)
  draw_floor(brush, decor)
  brush.pool(under_lamp, 3.6, "#ffd9a0", "58")
  draw_walls(brush, decor)
  for x in [-4.0, -2.0, 0.0, 2.0, 4.0] { draw_window(brush, x, decor) }
  for x in [-3.0, -1.0, 1.0, 3.0] { draw_molding(brush, x) }
  draw_light_mark(brush, under_lamp)
}

fn draw_floor(brush: Brush, decor: Decor) {
  corners = [spot(-9.0, back), spot(9.0, back), spot(9.0, front), spot(-9.0, front)]
  brush.polygon(corners.map(corner => above(corner, 0.0)), decor.floor)

  half = tile_size / 2.0
  diamond = [spot(-half, 0.0), spot(0.0, half), spot(half, 0.0), spot(0.0, -half)]
  for row in 0..9 {
    for column in -7..=7 {
      middle = spot(F64(column) * tile_size, back - half - F64(row) * tile_size)
      brush.polygon(diamond.map(corner => above(middle + corner, 0.0)), decor.tile)
    }
  }
}

fn upright(from: Spot, to: Spot, low: F64, high: F64) -> List<Point> {
  [above(from, low), above(to, low), above(to, high), above(from, high)]
}

fn draw_walls(brush: Brush, decor: Decor) {
  corners = [
    spot(-half_width, front),
    spot(-half_width, back),
    spot(half_width, back),
    spot(half_width, front),
  ]
  for index in 0..3 {
    (from, to) = (corners[index], corners[index + 1])
    brush.polygon(upright(from, to, 0.0, ceiling), decor.wall)
    brush.polygon(upright(from, to, 0.0, 0.75), decor.wainscot)
    for height in [0.08, 0.75] {
      brush.polygon(upright(from, to, height, height + 0.025), gilt)
    }

    if index != 1 { brush.polygon(upright(from, to, 0.0, ceiling), "#0005") }
  }
}

fn arch(x: F64, radius: F64) -> List<Point> {
  curve = List.filled_by(13, step => {
    angle = pi * F64(step) / 12.0
    point(x + radius * angle.cos(), back, 2.75 + radius * angle.sin())
  })

  curve + [point(x - radius, back, 0.95), point(x + radius, back, 0.95)]
}

fn draw_window(brush: Brush, x: F64, decor: Decor) {
  top = brush.camera.project(point(x, back, 3.3))
  sill = brush.camera.project(point(x, back, 0.95))
  sky = brush.pen.create_linear_gradient(0, top.y, 0, sill.y)
  sky.add_color_stop(0, decor.sky)
  sky.add_color_stop(1, decor.horizon)
  brush.trace(arch(x, 0.5))
  brush.pen.close_path()
  brush.pen.fill_style = sky
  brush.pen.fill()
  stroke(brush.pen, 3.0, gilt)

  brush.rod([point(x, back, 0.97), point(x, back, 3.22)], 0.03, decor.wainscot)
  for z in [1.55, 2.15, 2.75] {
    brush.rod([point(x - 0.47, back, z), point(x + 0.47, back, z)], 0.03, decor.wainscot)
  }

  for side in [-1.0, 1.0] { draw_curtain(brush, x, side, decor) }
}

fn draw_curtain(brush: Brush, x: F64, side: F64, decor: Decor) {
  at = [(0.0, 3.5), (0.12, 3.0), (0.32, 2.4), (0.58, 1.7), (0.46, 0.1), (0.72, 0.1), (0.72, 3.5)]
  brush.polygon(at.map(((out, z)) => point(x + side * out, back, z)), decor.wainscot)
  fill(brush.pen, "#0003")
  for start in [0.25, 0.48] {
    fold = [(start, 3.5), (start + 0.1, 2.6), (0.65, 1.7), (0.44 + start * 0.45, 0.12)]
    brush.rod(fold.map(((out, z)) => point(x + side * out, back, z)), 0.03, "#ffffff12")
  }

  brush.rod([point(x + side * 0.57, back, 1.68), point(x + side * 0.72, back, 1.74)], 0.04, gilt)
  brush.rod([point(x, back, 3.5), point(x + side * 0.78, back, 3.5)], 0.045, gilt)
}

fn draw_molding(brush: Brush, x: F64) {
  brush.trace(upright(spot(x - 0.16, back), spot(x + 0.16, back), 1.0, 3.3))
  brush.pen.close_path()
  stroke(brush.pen, 1.0, "{gilt}70")
}

// A star in the floor shows the place under the chandelier, which is hard to judge by eye.
fn draw_light_mark(brush: Brush, at: Spot) {
  rays = List.filled_by(16, step => {
    reach = if step % 2 == 1 { 0.13 } else if step % 4 == 0 { 0.55 } else { 0.36 }
    angle = pi * F64(step) / 8.0
    above(at + spot(angle.cos(), angle.sin()) * reach, 0.0)
  })

  brush.polygon(rays, "{gilt}90")
  brush.trace_ring(above(at, 0.0), 0.66)
  stroke(brush.pen, 1.5, "{gilt}90")
}
