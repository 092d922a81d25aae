import ./polyline
import ./shaky_hand { arc }

fn distance_to_run(point: Point, run: Run) -> F64 {
  var nearest = F64.infinity()
  for curve in run.curves() {
    for i in 0..50 {
      (from, to) = (curve.point_at(F64(i) / 50.0), curve.point_at(F64(i + 1) / 50.0))
      nearest = min(nearest, point.distance_to_segment(from, to))
    }
  }

  nearest
}

test "a curve is cut into points from one end to the other" {
  arch = Curve {
    from: Point(0.0, 0.0),
    from_control: Point(0.0, 8.0),
    to_control: Point(8.0, 8.0),
    to: Point(8.0, 0.0),
  }

  expect arch.points(2) == [arch.from, Point(4.0, 6.0), arch.to]
}

test "points that are nearly in line get one straight curve" {
  curves = fit(List.filled_by(91, i => Point(F64(i), F64(i % 2))), 1.5).curves()
  straight = Curve {
    from: Point(0.0, 0.0),
    from_control: Point(30.0, 0.0),
    to_control: Point(60.0, 0.0),
    to: Point(90.0, 0.0),
  }

  expect curves == [straight]
}

test "a quarter of a circle takes one curve, and a whole one takes four" {
  expect fit(arc(Point {}, 100.0, 0.0, 90.0), 1.0).curves().size == 1
  expect fit(arc(Point {}, 100.0, 0.0, 360.0), each(1.0, 10.0)).curves().size == 4
}

test "any scribble is followed closely, with no kink" (places: [(u8, u8); 5]) {
  bends = places.map(((x, y)) => Point(F64(x), F64(y)))
  points = polyline.respaced(bends, 2.0)
  run = fit(points, 3.0)
  expect points.all(point => distance_to_run(point, run) <= 3.1)

  curves = run.curves()
  for i in 1..curves.size {
    arriving = curves[i - 1].to - curves[i - 1].to_control
    leaving = curves[i].from_control - curves[i].from
    expect curves[i - 1].to == curves[i].from and arriving.degrees_to(leaving).abs() < 0.001
  }
}
