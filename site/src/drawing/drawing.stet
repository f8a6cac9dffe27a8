import ./geometry { Figure }

pub const stroke_width = 2.0

// A drawing is painted in three passes. The closed shapes in `fill` are filled, the lines in `cuts`
// are erased from that, and then the lines in `strokes` go on top.
pub data Drawing { strokes: Figure, fill: Figure = [], cuts: Figure = [] }
