import ../testing/examples { resting_line }
import ../testing/hands { polar }
import ./geometry { Point }
import ./mark { Mark, Touches }
import ./smoothing { Smoothing }

// A saved wish may name the station that a press picked, which needn't be the one that a rest does.
test "a wish that's a little to one side of a rest's corner takes its place" (on_sheet: Smoothing) {
  drawn = resting_line([[Point(-450.0, 0.0), Point {}], [Point {}, polar(450.0, 45.0)]], 22.0, 1)
  [corner] = drawn.steadied(Smoothing {}).corners else panic("one corner")
  station = corner.station + each(-2, 0, 2)
  for (wish, count) in [(Wish.curve, 0), (Wish.corner, 1)] {
    wished = Mark { ..drawn, touches: Touches { wishes: Map.of([station], at => (at, wish)) } }
    expect wished.steadied(on_sheet).corners.map(made => made.station)
      == List.filled(count, station)
  }
}
