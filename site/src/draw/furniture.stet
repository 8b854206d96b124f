// The columns, the hedges and the chandelier.
import browser
import math { tau }
import ../rules/salon { Prop }
import ../rules/space { Point, above, compass, point, spot }
import ./brush { Brush, glow, stroke }
import ./room { gilt }

// Each is drawn at the size at which it blocks a view.
pub fn draw_prop(brush: Brush, prop: Prop) {
  brush.pool(prop.at, prop.kind.radius * 2.0, "#000000", "a0")
  match prop.kind {
    :column => draw_column(brush, prop)
    :hedge => draw_hedge(brush, prop)
  }
}

fn draw_column(brush: Brush, prop: Prop) {
  (radius, height) = (prop.kind.radius, prop.kind.height)
  brush.drum(prop.at, radius + 0.05, (0.0, 0.14), gilt)
  brush.drum(prop.at, radius, (0.14, height - 0.12), "#d9cabb")
  for flute in 1..7 {
    groove = prop.at + compass(-tau * F64(flute) / 14.0) * radius
    brush.rod([above(groove, 0.24), above(groove, height - 0.2)], 0.02, "#0002")
  }

  brush.drum(prop.at, radius + 0.05, (height - 0.12, height), gilt)
  brush.disc(above(prop.at, height), radius - 0.03, "#d9cabb")
}

fn draw_hedge(brush: Brush, prop: Prop) {
  (radius, height) = (prop.kind.radius, prop.kind.height)
  brush.drum(prop.at, radius, (0.0, 0.36), "#b9a892")
  brush.drum(prop.at, radius, (0.4, height), "#2f5236")

  // Stepping by the golden angle scatters the leaves evenly.
  for leaf in 0..150 {
    outward = compass(F64(leaf) * 2.39996)
    green = ["#3c6841", "#28472f", "#4c7a4b"][leaf % 3]
    if outward.y < 0.1 {
      brush.ball(above(prop.at + outward * radius * 0.93, 0.45 + F64(leaf) / 150.0), 0.05, green)
    }

    if leaf % 4 == 0 {
      brush.ball(
        above(prop.at + outward * radius * (F64(leaf) / 160.0).sqrt(), height),
        0.05,
        green,
      )
    }
  }
}

pub fn draw_chandelier(brush: Brush, lamp: Point) {
  glow(brush.pen, brush.camera.project(lamp), spot(130.0, 110.0), "#ffe2a8", "70")
  hook = lamp + point(0.0, 0.0, 0.5)
  brush.rod([hook, hook + point(0.0, 0.0, 3.0)], 0.016, gilt)
  brush.trace_ring(lamp, 0.36)
  stroke(brush.pen, 2.5, gilt)
  brush.ball(lamp - point(0.0, 0.0, 0.34), 0.04, "#fff6e0")

  for arm in 0..10 {
    cup = lamp + above(compass(tau * F64(arm) / 10.0) * 0.36, 0.0)
    sag = lamp.mix(cup, 0.65) - point(0.0, 0.0, 0.22)
    brush.rod([hook, cup, sag, lamp - point(0.0, 0.0, 0.3)], 0.007, "#f3dfae")
    brush.ball(sag, 0.018, "#fff6e0")
    brush.rod([cup, cup + point(0.0, 0.0, 0.11)], 0.026, "#f4ead8")
    brush.ball(cup + point(0.0, 0.0, 0.17), 0.055, "#ffd98055")
    brush.ball(cup + point(0.0, 0.0, 0.17), 0.026, "#fffbe8")
  }
}
