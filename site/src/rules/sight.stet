// What can be seen of the skirt from one place, and in what colors.
import ./color { Color }
import ./fabric { shimmer }
import ./obstacle { Obstacle }
import ./skirt { Panel }
import ./space { Point, Spot }

// Everything that decides how the dress looks at one instant. Whoever looks is turned toward
// `focus`, which is where the model stands.
pub data Scene { panels: List<Panel>, obstacles: List<Obstacle>, lamp: Point, focus: Spot }

// How much of someone's view a thing fills, in millionths of a steradian.
pub type Extent = Int where 0 <= it <= 1_000_000

// One panel as someone sees it.
pub data Patch { panel: Panel, color: Color, extent: Extent }

// The rule for what's seen. It's written apart from `is_visible`, so that no slip changes both.
pub spec fn is_in_plain_view(scene: Scene, panel: Panel, eye: Point) -> Bool {
  faces(panel, eye)
    and (panel.center.xy() - eye.xy()).dot(scene.focus - eye.xy()) >= 0.0
    and (every obstacle in scene.obstacles { not obstacle.blocks(eye, panel.center) })
    and (every other in scene.panels { not screens(other, eye, panel.center) })
}

// A patch for each panel that the eye can see, and for no other.
pub fn Scene.seen_from(self, eye: Point) -> List<Patch> {
  claim identical(
    result.map(patch => patch.panel),
    @panels.filter(panel => is_in_plain_view(self, panel, eye)),
  )

  claim every patch in result {
    patch.color == shimmer(patch.panel.tilt, patch.panel.center, @lamp, eye)
  }

  var patches = List<Patch>()
  for panel in @panels {
    if @is_visible(panel, eye) { patches.push(@patch(panel, eye)) }
  }

  patches
}

pub fn Scene.patch(self, panel: Panel, eye: Point) -> Patch {
  claim identical(result.panel, panel)
  claim result.color == shimmer(panel.tilt, panel.center, @lamp, eye)

  sightline = eye - panel.center
  steradians = panel.area * panel.tilt.face.dot(sightline) / sightline.length().powi(3)
  Patch {
    panel,
    color: shimmer(panel.tilt, panel.center, @lamp, eye),
    extent: (steradians * 1e6).round().to_int_clamped(0, 1_000_000),
  }
}

// A panel is seen whole or not at all, and its center decides which.
pub fn Scene.is_visible(self, panel: Panel, eye: Point) -> Bool {
  claim result == is_in_plain_view(self, panel, eye)

  faces(panel, eye)
    and @is_ahead(panel, eye)
    and not @obstacles.any(obstacle => obstacle.blocks(eye, panel.center))
    and not @panels.any(other => screens(other, eye, panel.center))
}

pub fn faces(panel: Panel, eye: Point) -> Bool { panel.tilt.face.dot(eye - panel.center) > 0.0 }

// When she twirls beside a seat, some of the skirt swings round behind whoever sits there.
fn Scene.is_ahead(self, panel: Panel, eye: Point) -> Bool {
  (panel.center.xy() - eye.xy()).dot(@focus - eye.xy()) >= 0.0
}

// Whether one panel of the skirt comes between the eye and a point on another.
fn screens(panel: Panel, eye: Point, target: Point) -> Bool {
  sightline = target - eye
  distance = (panel.center - eye).dot(panel.tilt.face) / sightline.dot(panel.tilt.face)

  // The line has to meet the panel's plane short of the target, so no panel hides itself.
  if not (0.0 < distance < 0.999) { return false }
  crossing = eye + sightline * distance
  for index, corner in panel.corners {
    edge = panel.corners[(index + 1) % 4] - corner
    if edge.cross(crossing - corner).dot(panel.tilt.face) < 0.0 { return false }
  }

  true
}
