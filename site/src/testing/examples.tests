// Lines and files that several tests share.
import ../rules/drawing_file { Original }
import ../rules/geometry { Point }
import ../rules/smoothing { Smoothing }
import ../rules/mark { Mark, Pen }
import ../rules/plank
import ../rules/shaky_hand { Hand, straight_sides }
import ../rules/stroke { Sample, Stroke }
import ../rules/wobble { Wobble }
import ./hands { Tremor, ruled, stepped }

// It's 20 units from side to side, and crosses that in every 40.
pub fn zigzag_along_plank() -> List<Point> {
  List.filled_by(36, i => plank.place(20.0 * F64(i), [0.0, 10.0, 0.0, -10.0][i % 4]))
}

pub const roof = [
  Point(100.0, 500.0), Point(100.0, 300.0), Point(300.0, 100.0), Point(500.0, 300.0),
]

// A square that begins in the middle of its top, at (200, 100), and finishes at (`x`, `y`).
pub fn frame(x: F64 = 184.0, y: F64 = 100.0, size: F64 = 10.0) -> Mark {
  turns = [(300.0, 100.0), (300.0, 300.0), (100.0, 300.0), (100.0, 100.0)]
  ruled([(200.0, 100.0)] + turns + [(x, y)], size: size)
}

pub const ramp = [Point(550.0, 550.0), Point(750.0, 550.0), Point(910.0, 420.0)]
pub const garden_path = [Point(550.0, 150.0), Point(750.0, 150.0), Point(950.0, 115.0)]

pub fn roof_ramp_and_path() -> List<Mark> {
  (usual, still) = (Wobble { size: 4.0, degrees: 15.0 }, Tremor { width: 0.0 })
  [
    stepped(roof, 480.0, usual, still),
    stepped(ramp, 0.0, usual, still),
    stepped(garden_path, 480.0, usual, still),
  ]
}

// A hurried turn of 60° and a straight line, by a very shaky hand.
pub fn shaky_turn_and_level() -> List<Mark> {
  usual = Wobble { size: 25.0, degrees: 20.0 }
  tremor = Tremor { rate: 6.0, direction: Point(1.0, 0.0), roundness: 1.0 }
  [
    stepped([Point(100.0, 550.0), Point(400.0, 550.0), Point(550.0, 290.0)], 0.0, usual, tremor),
    stepped([Point(100.0, 100.0), Point(400.0, 100.0), Point(700.0, 100.0)], 0.0, usual, tremor),
  ]
}

pub fn shaky_roof() -> Mark {
  Mark {
    stroke: Frozen.of(Hand {}.draw(straight_sides(roof))),
    pen: Pen { ink: :plum, nib: :bold },
  }
}

// So wide a wobble makes its line quick to smooth.
pub fn very_large_original() -> Text {
  var drawn = Stroke(Sample { x: 0.0, y: 0.0, ms: 0 }, Wobble { size: 1000.0, degrees: 180.0 })
  for i in 1..200 {
    drawn.record(Sample { x: 20_000.0 * F64(i % 2), y: 0.0, ms: 0 })
  }

  marks = [Mark { stroke: Frozen.of(drawn), pen: Pen {} }]
  Original { smoothing: Smoothing {}, marks }.write()
}

// One line, saved at 30% with "None, only curves".
pub fn curves_only_original() -> Text {
  drawn = Hand {}.draw(straight_sides([Point(600.0, 100.0), Point(800.0, 200.0)]))
  marks = [Mark { stroke: Frozen.of(drawn), pen: Pen {} }]
  Original { smoothing: Smoothing { steadiness: 30, corner_mode: :nothing }, marks }.write()
}
