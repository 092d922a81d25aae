import math { pi }
import random
import ../testing/hands { Tremor, no_tremor, stroke_of, timed }
import ./line { Line }
import ./shaky_hand { Figure, Hand, arc, straight_sides }
import ./smoothing { Smoothing }
import ./steadying
import ./stroke { Sample }

// A trace with a point every 10 units, which is `aside` of the plank's middle at each.
fn along_plank(aside: fn(Int) -> F64) -> List<Point> {
  List.filled_by(71, i => place(10.0 * F64(i), aside(i)))
}

test "a ruled line has the least wobble, even if it's off center and askew" {
  found = measure(timed(along_plank(i => 20.0 - 0.5 * F64(i))))
  expect found.size == 2.0 and found.degrees < 0.001
}

test "a zigzag is measured by its width and by the angle at its tips, either way along" {
  // It crosses 10 units in every 20. An arm reaches a whole zigzag away, so it hardly turns.
  tight = along_plank(i => [0.0, 5.0, 0.0, -5.0][i % 4])
  expect measure(timed(tight)).size.is_near(10.0, 1.0)
  expect measure(timed(tight.reversed())).size.is_near(10.0, 1.0)

  // It crosses 10 units in every 40, so each tip turns by twice atan(10 / 40), which is 28.07.
  loose = along_plank(i => [0.0, 2.5, 5.0, 2.5, 0.0, -2.5, -5.0, -2.5][i % 8])
  expect measure(timed(loose)).degrees.is_near(28.07, 0.01)
  expect measure(timed(loose.reversed())).degrees.is_near(28.07, 0.01)
}

test "a shakier hand measures shakier" {
  hand = Hand { sway: each(6.0, 14.0, 30.0, 60.0), rate: each(4.0, 9.0), speed: each(60.0, 250.0) }
  found = measure(hand.draw(straight_sides([start, place(length, 0.0)])).samples)
  expect 0.6 * hand.sway < found.size < hand.sway
  expect 3.0 < found.degrees < 55.0
}

test "a tremor that only goes from left to right is seen" {
  shaken = List.filled_by(141, i => place(5.0 * F64(i), 0.0) + Point(10.0 * F64(i).sin(), 0.0))
  expect measure(timed(shaken)).size.is_near(20.0, 5.0)
}

test "one slip isn't the usual wobble" {
  found = measure(timed(along_plank(i => if i == 35 { 40.0 } else { 0.0 })))
  expect found.size < 3.0 and found.degrees < 0.001
}

test "going back over part of the plank isn't a wobble" {
  ruled = along_plank(_ => 0.0)
  expect measure(timed(ruled[..30] + ruled[15..30].reversed() + ruled[15..])).degrees < 0.001
}

test "a trace that can't be measured says why" {
  ruled = along_plank(_ => 0.0)
  expect measure([]) fails Mishap.too_short
  expect measure(timed(ruled[..60])) fails Mishap.too_short
  expect measure(timed(ruled[10..])) fails Mishap.too_short
  expect measure(timed([ruled[0], ruled[35], ruled[70]])) fails Mishap.too_quick
  expect measure(timed(along_plank(i => if i % 2 == 0 {
    90.0
  } else {
    -90.0
  }))) fails Mishap.too_wild
}

const even_hand = Hand { sway: 0.0, speed: 150.0, pause_ms: 0.0, slows: false }

// Where a hand aims, as it goes to each of these distances along the plank in turn.
fn aims_through(hand: Hand, distances: [F64]) -> List<Point> {
  hand.draw(straight_sides(distances.map(along => place(along, 0.0)))).points()
}

fn above_level(degrees: Int) -> Point {
  angle = F64(degrees).to_radians()
  Point(angle.cos(), -angle.sin())
}

// What the pen makes of a figure, once it has measured the hand as `usual`.
fn steadied(figure: Figure, tremor: Tremor, usual: Wobble) -> Line {
  samples = timed(tremor.added_to(Hand { ..even_hand, pause_ms: 480.0 }.draw(figure).points()))
  steadying.steady(stroke_of(samples, usual.size, degrees: usual.degrees), Smoothing {})
}

test "whichever way a hand shakes, it's measured in full, and draws a clean square and circle" {
  slants = [Point(0.8, -0.6)] + List.filled_by(12, i => above_level(15 * i))
  tremor = Tremor { direction: slants[each(0..13)] }
  aims = aims_through(even_hand, each([0.0, length], [length, 0.0]))
  found = measure(timed(tremor.added_to(aims)))
  expect 18.0 <= found.size <= 30.0

  home = Point(100.0, 100.0)
  sides =
    straight_sides([home, Point(300.0, 100.0), Point(300.0, 300.0), Point(100.0, 300.0), home])
  square = steadied(sides, tremor, found)
  expect square.corners.size == 3 and square.body().size == 4

  circle = Figure { sides: [arc(Point(300.0, 300.0), 100.0, 0.0, 360.0)] }
  expect steadied(circle, tremor, found).corners.is_empty()
}

test "a fine shake, a broad one and one that goes in circles are each measured in full" {
  tremor = each(
    Tremor { width: 10.0, rate: 8.0 },
    Tremor { width: 40.0, rate: 4.0 },
    Tremor { roundness: 1.0 },
  )
  found = measure(timed(tremor.added_to(aims_through(even_hand, [0.0, length]))))
  expect found.size.is_near(tremor.width, tremor.width / 4.0)
}

test "a steady hand is steady at an even pace, easing off, stopping twice or going back" {
  aims = each(
    aims_through(even_hand, [0.0, length]),
    aims_through(Hand { ..even_hand, slows: true }, [0.0, length]),
    aims_through(Hand { ..even_hand, pause_ms: 1000.0 }, [0.0, 230.0, 460.0, length]),
    aims_through(even_hand, [0.0, 400.0, 250.0, length]),
  )

  expect measure(timed(aims)).size < 3.0
}

// Generated numbers are bytes, which this spreads from `low` to `high`.
fn between(low: F64, high: F64, byte: u8) -> F64 { low + (high - low) * F64(byte) / 255.0 }

// What a hand may do on its way that isn't wobble.
type Incident =
  | nothing
  | eases
  | rests(time: u8)
  | bows(depth: u8)
  | goes_back(far: u8)
  | slips(heading: u8)

// From a narrow phone's to a 4K monitor's.
type SheetPixels = Int where 300 <= it <= 3000

// One easy trace, and the pointer that reports it.
data Attempt {
  speed: u8,
  is_from_far_end: Bool,
  incident: Incident,
  incident_place: u8,
  time_between_points: u8,
  // A mouse gives whole pixels, and sends nothing while it's still.
  is_mouse: Bool,
  sheet_pixels: SheetPixels = 1000,
}

fn Attempt.pixel(self) -> F64 { 1000.0 / F64(@sheet_pixels) }

// Where the hand is aiming, or none once it has crossed.
fn Attempt.aim_at(self, ms: F64) -> Point? {
  per_ms = between(60.0, 250.0, @speed) / 1000.0
  (gone, spot) = (per_ms * ms, between(250.0, 550.0, @incident_place))
  var along = gone, aside = 0.0, slip = Point {}
  match @incident {
    :nothing => {}
    :eases => along -= 0.9 * length / (2.0 * pi) * (2.0 * pi * gone / length).sin()
    :rests(time) => along -= (gone - spot).clamp(0.0, per_ms * between(100.0, 5000.0, time))
    :bows(depth) => aside = @pixel() * between(-20.0, 20.0, depth) * (pi * gone / length).sin()
    :goes_back(far) => along -= 2.0 * (gone - spot).clamp(0.0, between(20.0, 200.0, far))
    :slips(heading) => if 0.0 <= ms - spot / per_ms < 16.0 {
      slip = above_level(Int(heading) * 360 / 256) * (20.0 * @pixel())
    }
  }

  if along > length { return none }
  place(if @is_from_far_end { length - along } else { along }, aside) + slip
}

fn Attempt.samples(self, tremor: Tremor) -> List<Sample> {
  var samples = List<Sample>(), ms = 0.0
  while @aim_at(ms) is some(aim) {
    hand = aim / @pixel() + tremor.at(ms)
    on_screen = if @is_mouse { Point(hand.x.round(), hand.y.round()) } else { hand }
    point = on_screen * @pixel()
    if not (@is_mouse and samples.last()?.point() == point) { samples.push(Sample(point, ms)) }
    ms += between(4.0, 20.0, @time_between_points)
  }

  samples
}

// The hand goes out by `reach` and comes back, in `ms`. One that `is_sudden` jumps out and back.
data Slip { from_ms: F64, ms: F64, reach: Point, is_sudden: Bool = false }

fn Slip.added_to(self, samples: [Sample]) -> List<Sample> {
  samples.map(sample => {
    time = (F64(sample.ms) - @from_ms) / @ms
    share = if not (0.0 < time < 1.0) { 0.0 } else if @is_sudden { 1.0 } else { (pi * time).sin() }
    Sample(sample.point() + @reach * share, F64(sample.ms))
  })
}

test "any regular shake is measured within a quarter of its width" (
  attempt: Attempt,
  width: u8,
  rate: u8,
  degrees: u8,
  roundness: u8,
  phase: u8,
) {
  tremor = Tremor {
    width: between(8.0, 40.0, width),
    rate: between(4.0, 10.0, rate),
    direction: above_level(degrees),
    roundness: between(0.0, 1.0, roundness),
    phase: between(0.0, 2.0 * pi, phase),
  }

  found = measure(attempt.samples(tremor), pixel: attempt.pixel())
  expect found.size.is_near(tremor.width, tremor.width / 4.0)
}

// Whole pixels alone make turns of up to 7 degrees.
fn is_steady(found: Wobble) -> Bool { found.size < 3.0 and found.degrees < 10.0 }

test "any hand with no shake is measured as steady" (attempt: Attempt) {
  expect is_steady(measure(attempt.samples(no_tremor), pixel: attempt.pixel()))
}

test "any one slip leaves a steady hand steady" (
  attempt: Attempt,
  moment: u8,
  time: u8,
  far: u8,
  heading: u8,
  is_sudden: Bool,
) {
  even = Attempt { ..attempt, incident: :nothing }.samples(no_tremor)
  slip = Slip {
    from_ms: between(0.0, F64(even[even.size - 1].ms) - 400.0, moment),
    ms: between(400.0, 16.0, time),
    reach: above_level(Int(heading) * 360 / 256) * (between(60.0, 0.0, far) * attempt.pixel()),
    is_sudden,
  }

  expect is_steady(measure(slip.added_to(even), pixel: attempt.pixel()))
}

const across = Point(0.6, 0.8)

test "a hand that slips across the plank, anywhere along it, keeps a paused corner of 35 degrees" {
  even = timed(aims_through(even_hand, [0.0, length]))
  from_ms = F64(even[even.size * 2 * each(0..49) / 100].ms)
  found = measure(Slip { from_ms, ms: 96.0, reach: across * 30.0 }.added_to(even))
  expect found.size == 2.0 and found.degrees < 1.0

  bend = straight_sides([Point(-200.0, 0.0), Point {}, above_level(35) * 200.0])
  expect steadied(bend, no_tremor, found).corners.size == 1
}

test "a slip that's little wider than a mouse's whole pixels is still a slip" {
  whole_pixels =
    aims_through(even_hand, [0.0, length]).map(aim => Point(aim.x.round(), aim.y.round()))
  reach = across * (F64(each(20..40)) / 10.0)
  slip = Slip { from_ms: each(1600.0, 2100.0, 3100.0), ms: 400.0, reach, is_sudden: true }
  expect is_steady(measure(slip.added_to(timed(whole_pixels))))
}

test "a shaky hand measures about the same with a slip as without" {
  tremor = Tremor { width: 10.0, direction: each(direction, across) }
  shaken = timed(tremor.added_to(aims_through(even_hand, [0.0, length])))
  slip = Slip { from_ms: each(800.0, 1770.0, 3000.0), ms: 400.0, reach: across * 50.0 }
  (usual, found) = (measure(shaken), measure(slip.added_to(shaken)))
  expect found.size.is_near(usual.size, 1.0) and found.degrees.is_near(usual.degrees, 3.0)
}

test "a slow sway that goes on is wobble, and none of it is taken for a slip" {
  tremor = Tremor { rate: each(1.0, 1.5, 2.0), direction: across, phase: F64(each(0..6)) }
  swayed = tremor.added_to(aims_through(even_hand, [0.0, length]))
  expect slip_in(crossing_of(swayed), 0.0, finest_pixels) is none
  expect measure(timed(swayed)).size.is_near(24.0, 6.0)
}

test "a hand that keeps slipping isn't steady" {
  var trace = timed(aims_through(even_hand, [0.0, length]))
  for from_ms in [1000.0, 2200.0, 3400.0] {
    trace = Slip { from_ms, ms: 200.0, reach: across * 30.0 }.added_to(trace)
  }

  expect measure(trace).size.is_near(30.0, 7.5)
}

test "a slow, fine shake is measured even where whole pixels flatten its tips" {
  attempt = Attempt {
    speed: 255,
    is_from_far_end: false,
    incident: :slips(0),
    incident_place: 207,
    time_between_points: 255,
    is_mouse: true,
  }

  tremor = Tremor { width: 8.376, rate: 4.0, direction: above_level(37), phase: 6.55 }
  expect measure(attempt.samples(tremor)).size.is_near(tremor.width, tremor.width / 4.0)
}

test "a slow shake is measured in a trace of two seconds, though few swings fall in its middle" {
  tremor = Tremor { rate: 4.0, phase: F64(each(0..12)) * pi / 6.0 }
  aims = aims_through(Hand { ..even_hand, speed: 350.0, slows: true }, [0.0, length])
  expect measure(timed(tremor.added_to(aims))).size.is_near(24.0, 6.0)
}

test "fidgeting in the ring before setting off isn't wobble" {
  fidgets = Tremor {}.added_to(List.filled(100, start))
  expect measure(timed(fidgets + aims_through(even_hand, [0.0, length]))).size < 3.0
}

// The fastest of the easy traces, from a mouse that sends 50 points a second.
const brisk_attempt = Attempt {
  speed: 255,
  is_from_far_end: true,
  incident: :nothing,
  incident_place: 251,
  time_between_points: 255,
  is_mouse: true,
}

test "a quick shake is measured in full even if the mouse skips every other tip" {
  tremor = Tremor {
    width: each(12.1, 13.9, 15.7),
    rate: 10.0,
    direction: above_level(37),
    phase: F64(each(0..24)) * pi / 60.0,
  }

  expect measure(brisk_attempt.samples(tremor)).size.is_near(tremor.width, tremor.width / 4.0)
}

test "a quick shake is measured in full even if most of the mouse's gaps are silences" {
  attempt = Attempt { ..brisk_attempt, incident: :goes_back(0), incident_place: 250 }
  tremor = Tremor { width: 28.329, rate: 10.0, direction: above_level(219), phase: 0.4 * pi }
  expect measure(attempt.samples(tremor)).size.is_near(tremor.width, tremor.width / 4.0)
}

test "a slip doesn't pass for the usual swing, in a direction where there are few others" {
  attempt = Attempt { ..brisk_attempt, speed: 230, incident: :slips(113) }
  tremor = Tremor { width: 8.251, rate: 9.9765, direction: above_level(36), roundness: 0.3255 }
  expect measure(attempt.samples(tremor)).size.is_near(tremor.width, tremor.width / 4.0)
}

test "points that are lost on the way don't make a steady hand shaky" {
  var coin = random.new(each(1, 2, 3))
  var arrived = List<Sample>()
  for sample in brisk_attempt.samples(no_tremor) {
    if coin.below(3) > 0 { arrived.push(sample) }
  }

  expect measure(arrived).size < 3.0
}

test "a steady hand that crosses the plank and then comes back beside its line is steady" {
  expect is_steady(measure(timed(along_plank(_ => 0.0) + along_plank(_ => 20.0).reversed())))
}

test "a hand that sets off from partway along, and goes back to the ring first, is measured" {
  expect measure(timed(aims_through(even_hand, [600.0, 0.0, length]))) succeeds
}

test "the way to the first ring and away from the last makes no difference to a sway" (
  before: (u8, i8),
  after: (u8, i8),
  width: u8,
  is_from_far_end: Bool,
) {
  sway = Tremor { width: between(0.0, 40.0, width), rate: 1.5, direction: across }
  forward = sway.added_to(aims_through(even_hand, [0.0, length]))
  crossing = if is_from_far_end { forward.reversed() } else { forward }
  (first, last) = (crossing[0], crossing[crossing.size - 1])
  arrival = straight_sides([place(between(100.0, 600.0, before.0), F64(before.1)), first])
  departure = straight_sides([last, place(between(0.0, length, after.0), F64(after.1))])
  whole = even_hand.draw(arrival).points() + crossing + even_hand.draw(departure).points()
  expect measure(timed(whole)) == measure(timed(crossing))
}

test "whole pixels don't make a steady mouse turn sharply on a small sheet" {
  attempt = Attempt {
    ..brisk_attempt,
    speed: 0,
    is_from_far_end: false,
    time_between_points: 0,
    sheet_pixels: 529,
  }

  found = measure(attempt.samples(no_tremor), pixel: attempt.pixel())
  expect found.size < 3.0 and found.degrees < 10.0
}
