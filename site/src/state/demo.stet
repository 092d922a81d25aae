// Plays the make-believe hand's drawing through the same barrow that a real hand pulls.
import ../rules/barrow { Barrow }
import ../rules/garden
import ../rules/mark { Mark, Pen }
import ./drawing
import ./preferences

const speed_up = 2.5

// A hidden tab gets no frames, and shouldn't leap ahead when it comes back.
const longest_frame_ms = 250.0

pub var rolling: Barrow? = none
pub var pen = Pen {}

pub action play() {
  skip if running

  for drawn in garden.marks() {
    await replay(drawn)
    drawing.add(drawn)
  }

  @rolling = none
}

pub fn stop() {
  play.stop()
  @rolling = none
}

fn replay(drawn: Mark) {
  samples = drawn.stroke.samples
  var pulled = Barrow(drawn.stroke.start(), drawn.stroke.wobble, preferences.smoothing.steadiness)
  var next = 1, ms = 0.0
  var latest_frame = await Window.next_frame()
  while next < samples.size {
    now = await Window.next_frame()
    ms += speed_up * min(now - latest_frame, longest_frame_ms)
    latest_frame = now
    while next < samples.size and F64(samples[next].ms) <= ms {
      pulled.follow(samples[next])
      next += 1
    }

    pulled.wait_until(ms)
    @rolling = pulled
    @pen = drawn.pen
  }
}
