// The points of the figure that reach furthest: her arms, her bun, her feet and the skirt's
// corners.
pub fn extremities(pose: Pose) -> List<Point> {
  arm(pose, -1.0)
    + arm(pose, 1.0)
    + [on_body(pose, point(-0.07, 0.0, 1.76)), above(pose.at, 0.0)]
    + pose.panels().flat_map(panel => panel.corners.map(corner => corner))
}
