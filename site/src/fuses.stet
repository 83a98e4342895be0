// What happens when the power comes on.
must only panic explicitly

import ./lineup { Lineup, Place }
import ./stalls { Stall, draw_of, total_draw }

// `stalls` are all those whose power passes through this fuse.
pub data Fuse { rating: Size, stalls: Lineup }

// One fuse at the moment that it was checked: the stalls still drawing on it, and their load.
pub data Reading { stalls: Lineup, load: Int, is_blown: Bool }

// There's a reading for each fuse, in the fuses' order.
pub data Outcome { readings: List<Reading>, dark: Lineup }

pub fn Outcome.blown_count(self) -> Size { @readings.count(reading => reading.is_blown) }

// Whether one of the first `count` fuses has blown and cut this stall off.
pub spec fn is_cut_off(place: Place, fuses: [Fuse], readings: [Reading], count: Int) -> Bool {
  any at in 0..count { readings[at].is_blown and fuses[at].stalls.has(place) }
}

// Checks the fuses in the order given. One that blows takes its load off all those after it.
pub fn power_up(stalls: [Stall], fuses: [Fuse], lineup: Lineup) -> Outcome {
  claim result.readings.size == fuses.size
  claim every at, reading in result.readings {
    reading.is_blown == (reading.load > fuses[at].rating)
      and reading.load == draw_of(stalls, reading.stalls)
  }

  claim every at, reading in result.readings {
    every place: Place {
      reading.stalls.has(place)
        == (lineup.has(place)
          and fuses[at].stalls.has(place)
          and not is_cut_off(place, fuses, result.readings, at))
    }
  }

  claim every place: Place {
    result.dark.has(place)
      == (lineup.has(place) and is_cut_off(place, fuses, result.readings, fuses.size))
  }

  // No fuse is left overloaded, and nothing goes dark unless some fuse was asked for too much.
  claim every fuse in fuses {
    draw_of(stalls, lineup.without(result.dark).among(fuse.stalls)) <= fuse.rating
  }

  claim result.dark.is_empty()
    == every fuse in fuses { draw_of(stalls, lineup.among(fuse.stalls)) <= fuse.rating }

  claim result.dark.is_empty() == every reading in result.readings { not reading.is_blown }

  var readings = List<Reading>(), dark = Lineup {}
  for fuse in fuses {
    powered = lineup.without(dark).among(fuse.stalls)
    load = total_draw(stalls, powered)
    is_blown = load > fuse.rating
    if is_blown { dark = dark.plus(powered) }
    readings.push(Reading { stalls: powered, load, is_blown })
  }

  Outcome { readings, dark }
}

// The stalls that go dark.
pub fn blackout(stalls: [Stall], fuses: [Fuse], lineup: Lineup) -> Lineup {
  power_up(stalls, fuses, lineup).dark
}
