// Times a hand along its track, to tell where it paused. A rest is a pause, and so is slowing right
// down.
import ./track { Station, station_near }

const shortest_pause_ms = 200.0

// A pause is timed over this many stations to each side.
const timing_reach = 2

// A pause is at a turn if it's within this many stations of it.
const turn_reach = 3

// How long a pause has to be. A slow hand lingers everywhere, so a pause has to stand out from the
// stroke's usual pace.
pub fn threshold(stations: [Station]) -> F64 {
  times = List.filled_by(stations.size, index => time_near(stations, index)).sorted()
  usual = times.get(times.size / 2) else return shortest_pause_ms
  usual + max(shortest_pause_ms, usual / 2.0)
}

pub fn is_at(stations: [Station], index: Int, pause_ms: F64) -> Bool {
  time_near(stations, index) >= pause_ms
}

pub fn is_near(stations: [Station], index: Int, pause_ms: F64) -> Bool {
  track.indexes_near(stations, index, turn_reach).any(near => is_at(stations, near, pause_ms))
}

fn time_near(stations: [Station], index: Int) -> F64 {
  station_near(stations, index + timing_reach).ms - station_near(stations, index - timing_reach).ms
}
