// The picture that the make-believe hand draws: a wheelbarrow of tulips, beside a shed.
import ./geometry { Point }
import ./mark { Ink, Mark, Pen }
import ./shaky_hand { Figure, Hand, arc, straight_sides }

fn through(corners: [(Int, Int)]) -> Figure {
  straight_sides(corners.map(((x, y)) => Point(F64(x), F64(y))))
}

fn round(x: F64, y: F64, radius: F64, from: F64 = -90.0, to: F64 = 270.0) -> Figure {
  Figure { sides: [arc(Point(x, y), radius, from, to)] }
}

fn tulip_at(x: Int, y: Int) -> Figure {
  cup = arc(Point(F64(x), F64(y)), 56.0, 0.0, 180.0)
  tips =
    through([(x - 56, y - 70), (x - 28, y - 15), (x, y - 80), (x + 28, y - 15), (x + 56, y - 70)])
  outline = [Point(F64(x + 56), F64(y - 70))] + cup + [tips.sides[0][0]]
  Figure { sides: [outline] + tips.sides }
}

fn sketch(figure: Figure, ink: Ink, phase: F64) -> Mark {
  hand = Hand { sway: 13.0, speed: 130.0, phase, pause_ms: 450.0 }
  Mark { stroke: Frozen.of(hand.draw(figure)), pen: Pen { ink } }
}

// This one is drawn round the origin.
pub fn one_tulip() -> Mark { sketch(tulip_at(0, 0), :poppy, 0.0) }

pub fn marks() -> List<Mark> {
  parts: List<(Figure, Ink)> = [
    (through([(110, 350), (480, 350), (420, 480), (210, 480), (110, 350)]), :brook),
    (round(160.0, 535.0, 56.0), :slate),
    (through([(160, 535), (400, 500), (440, 590), (465, 470), (570, 400)]), :slate),
    (tulip_at(205, 180), :poppy),
    (round(420.0, 225.0, 215.0, from: 177.0, to: 145.0), :leaf),
    (tulip_at(375, 140), :plum),
    (round(75.0, 190.0, 300.0, from: 1.0, to: 32.0), :leaf),
    (through([(670, 590), (670, 380), (795, 260), (920, 380), (920, 590), (670, 590)]), :slate),
    (through([(755, 588), (755, 450), (835, 450), (835, 588)]), :leaf),
    (round(640.0, 130.0, 68.0), :marigold),
  ]
  List.filled_by(parts.size, i => sketch(parts[i].0, parts[i].1, F64(i)))
}
