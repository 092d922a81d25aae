// Lines and files that several tests share.
import ../rules/drawing_file { Original }
import ../rules/geometry { Point }
import ../rules/mark { Mark, Pen }
import ../rules/plank
import ../rules/shaky_hand { Figure, Hand, straight_sides }
import ../rules/smoothing { Smoothing }
import ./hands { Tremor, mark_of, samples_at, walked }

// It's 20 units from side to side, and crosses that in every 40.
pub fn zigzag_along_plank() -> List<Point> {
  List.filled_by(36, i => plank.place(20.0 * F64(i), [0.0, 10.0, 0.0, -10.0][i % 4]))
}

pub const roof = [
  Point(100.0, 500.0), Point(100.0, 300.0), Point(300.0, 100.0), Point(500.0, 300.0),
]

pub const fine_brook = Pen { ink: :brook, nib: :fine }

// By a hand that doesn't shake, and rests at each turn.
pub fn ruled(turns: [(F64, F64)], size: F64 = 10.0) -> Mark {
  mark_of(walked(turns.map(((x, y)) => Point(x, y)), rest_ms: 480.0), size, pen: fine_brook)
}

// A square that begins in the middle of its top, at (200, 100), and finishes at (`x`, `y`).
pub fn frame(x: F64 = 184.0, y: F64 = 100.0, size: F64 = 10.0) -> Mark {
  turns = [(300.0, 100.0), (300.0, 300.0), (100.0, 300.0), (100.0, 100.0)]
  ruled([(200.0, 100.0)] + turns + [(x, y)], size: size)
}

pub const ramp = [Point(550.0, 550.0), Point(750.0, 550.0), Point(910.0, 420.0)]
pub const garden_path = [Point(550.0, 150.0), Point(750.0, 150.0), Point(950.0, 115.0)]

pub fn roof_ramp_and_path() -> List<Mark> {
  [walked(roof, rest_ms: 480.0), walked(ramp), walked(garden_path, rest_ms: 480.0)].map(
    samples => mark_of(samples, 4.0, degrees: 15.0)
  )
}

// A hurried turn of 60° and a straight line, by a very shaky hand.
pub fn shaky_turn_and_level() -> List<Mark> {
  tremor = Tremor { rate: 6.0, direction: Point(1.0, 0.0), roundness: 1.0 }
  turn = [Point(100.0, 550.0), Point(400.0, 550.0), Point(550.0, 290.0)]
  level = [Point(100.0, 100.0), Point(400.0, 100.0), Point(700.0, 100.0)]
  [turn, level].map(turns => mark_of(walked(turns, tremor: tremor), 25.0))
}

pub fn shaky_roof() -> Mark {
  Mark {
    stroke: Frozen.of(Hand {}.draw(straight_sides(roof))),
    pen: Pen { ink: :plum, nib: :bold },
  }
}

// So wide a wobble makes its line quick to smooth.
pub fn very_large_original() -> Text {
  leaps = samples_at(List.filled_by(200, i => (20_000 * (i % 2), 0, 0)))
  marks = [mark_of(leaps, 1000.0, degrees: 180.0)]
  Original { smoothing: Smoothing {}, marks }.write()
}

// One line, saved at 30% with "None, only curves".
pub fn curves_only_original() -> Text {
  drawn = Hand {}.draw(straight_sides([Point(600.0, 100.0), Point(800.0, 200.0)]))
  marks = [Mark { stroke: Frozen.of(drawn), pen: Pen {} }]
  Original { smoothing: Smoothing { steadiness: 30, corner_mode: :nothing }, marks }.write()
}

// The hand goes along `sides`, shaking all the while, and rests between them. `choice` picks
// its shake and its pace.
pub fn resting_line(sides: List<List<Point>>, size: F64, choice: u8) -> Mark {
  hand = Hand {
    sway: size * F64(choice % 3) / 2.0,
    rate: 5.0 + F64(choice % 4),
    phase: F64(choice),
    speed: 120.0 + 60.0 * F64(choice % 5),
    pause_ms: 1000.0,
    slows: choice % 2 == 0,
  }

  mark_of(hand.draw(Figure { sides }).samples, size)
}
