// The scenery round the plank. It's drawn as if the plank were level, and then tilted.
import ../rules/geometry { Point }
import ../rules/plank
import ../rules/sheet

const course = "M300 -640 C480 -400 230 -240 330 -40 S470 240 350 400 S330 560 380 660"

const daisies = [
  (90, 330), (128, 372), (62, 420), (530, 595), (500, 510), (900, 250), (942, 300), (868, 318),
  (560, 48), (925, 60),
]

const tufts = [
  (50, 250), (190, 400), (90, 580), (350, 625), (500, 600), (620, 90), (480, 60), (820, 260),
  (950, 390), (900, 150), (240, 340),
]

const lily_pads = [(300, 150, 20), (345, 190, 140), (690, 440, 250), (660, 520, 60), (215, 40, 190)]

pub view Brook() {
  live tilt = Point(1.0, 0.0).degrees_to(plank.direction)

  <rect class="lawn" width={sheet.width} height={sheet.height}/>
  <g transform="translate({plank.start.x} {plank.start.y}) rotate({@tilt})">
    <path class="bank" d={course}/>
    <path class="water" d={course}/>
    for shift in [-70, -5, 65] {
      <path class="ripples" d={course} transform="translate({shift} {shift / 2})"/>
    }
    <Plank/>
  </g>
  for i, (x, y) in tufts key i {
    <path class="tuft" d="M{x} {y} l-8 -12 m8 12 v-17 m0 17 l8 -12"/>
  }
  for i, (x, y) in daisies key i { <Daisy x={x} y={y}/> }
  for i, (x, y, degrees) in lily_pads key i {
    <path
      class="lily-pad"
      d="M0 0 L17 -6 A18 18 0 1 0 17 6 Z"
      transform="translate({x} {y}) rotate({degrees})"
    />
  }
}

view Plank() {
  <rect class="shade" x="-54" y="-34" width={plank.length + 96.0} height="92" rx="10"/>
  <rect class="wood" x="-48" y="-46" width={plank.length + 96.0} height="92" rx="8"/>
  <path
    class="grain"
    d="M40 -30 q120 -7 240 0 t300 -2 M120 30 q130 8 250 -1 t290 2 M430 -18 q60 -5 130 1 M70 18 q70 4 150 -1"
  />
  <path class="chalk" d="M44 0 H{plank.length - 40.0}"/>
  <circle class="ring" r="28"/>
  <circle class="ring" cx={plank.length} r="28"/>
  <path class="sign" d="M-12 0 H12 M2 -10 L12 0 L2 10"/>
  <circle class="sign" cx={plank.length} r="8"/>
}

view Daisy(x: Int, y: Int) {
  <g transform="translate({x} {y})">
    for degrees in [0, 45, 90, 135] {
      <ellipse class="petals" rx="12" ry="3.2" transform="rotate({degrees})"/>
    }
    <circle class="pollen" r="4"/>
  </g>
}
