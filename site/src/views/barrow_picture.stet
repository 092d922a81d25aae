import ../rules/geometry { Point }

// It's drawn from above, with the wheel at 0 and the grips this far along.
const drawn_length = 40.0
const shortest_length = 28.0

pub view BarrowPicture(wheel: Point, heading: Point, length: F64, is_set_down: Bool = false) {
  live degrees = Point(1.0, 0.0).degrees_to(heading)
  live scale = max(length, shortest_length) / drawn_length

  <g
    class="barrow"
    class.set-down={is_set_down}
    transform="translate({wheel.x} {wheel.y}) rotate({@degrees}) scale({@scale})"
  >
    <circle class="dust" r="15"/>
    <path class="shafts" d="M0 -3 L40 -10 M0 3 L40 10"/>
    <path class="grips" d="M34 -9 L41 -10.2 M34 9 L41 10.2"/>
    <rect class="wheel" x="-7" y="-2.4" width="14" height="4.8" rx="2.4"/>
    <path class="tray" d="M9 -7 Q5 0 9 7 L26 10.5 Q28 0 26 -10.5 Z"/>
    <path class="load" d="M12 -4 Q10 0 12 4 L23 6.5 Q24 0 23 -6.5 Z"/>
  </g>
}
