import ./space { point, spot }

const post = Obstacle { at: spot(2.0, 0.0), radius: 0.5, height: 1.0 }

// Through it, beside it, over it, short of it, away from it, and down onto its top.
expect post.blocks(point(0.0, 0.0, 0.5), point(4.0, 0.0, 0.5))
expect not post.blocks(point(0.0, 0.6, 0.5), point(4.0, 0.6, 0.5))
expect not post.blocks(point(0.0, 0.0, 1.1), point(4.0, 0.0, 1.1))
expect not post.blocks(point(0.0, 0.0, 0.5), point(1.4, 0.0, 0.5))
expect not post.blocks(point(3.0, 0.0, 0.5), point(5.0, 0.0, 0.5))
expect post.blocks(point(2.0, 0.0, 3.0), point(2.0, 0.0, 0.5))

// This line clears the near edge and the middle, but clips the far edge.
expect post.blocks(point(0.0, 0.0, 2.2), point(4.0, 0.0, 0.0))
