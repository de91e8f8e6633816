// Counts the gusts at each spot, in one layout and one wind. A list of meters has an item for each
// spot, which is none if the spot is indoors or in too narrow a place.

import ./air { Air }
import ./comfort { Speed, Tally, to_speed }
import ./site { Spot }
import ./street { Cells, Probe }

pub data Meter { cells: Cells, limit: Speed, tally: Tally = Tally {} }

// Each meter is in its own spot's cells, and has its limit.
pub spec fn stand_at(meters: [Meter?], probes: [Probe], spots: [Spot]) -> Bool {
  meters.size == spots.size <= probes.size and every i, entry in meters {
    entry?.cells == probes[i].cells()
      and if entry is some(meter) { meter.limit == to_speed(spots[i].comfort_limit) } else { true }
  }
}

// One wind's sample depends on the air and on its own speed, and on no other wind.
pub spec fn add_sample_to(meters: [Meter?], before: [Meter?], air: Air, scale: F64) -> Bool {
  meters.size == before.size and every i, entry in before {
    if entry is some(meter) {
      speed = to_speed(F64(fastest(air, meter.cells)) * scale)
      meters[i] == Meter { ..meter, tally: meter.tally.plus(speed, meter.limit) }
    } else {
      meters[i] is none
    }
  }
}

pub spec fn has_tallies(meters: [Meter?], tallies: [Tally?]) -> Bool {
  tallies.size == meters.size and every i, meter in meters { tallies[i] == meter?.tally }
}

pub fn meters_at(probes: [Probe], spots: [Spot]) -> List<Meter?> {
  List.filled_by(spots.size, i => {
    Meter { cells: try probes[i].cells(), limit: to_speed(spots[i].comfort_limit) }
  })
}

// `scale` converts cells a step to meters a second.
pub fn sample_spots(edit meters: [Meter?], air: Air, scale: F64) {
  claim add_sample_to(meters, old meters, air, scale)

  for edit entry in meters {
    if edit entry is some(meter) {
      speed = to_speed(F64(fastest(air, meter.cells)) * scale)
      meter.tally = meter.tally.plus(speed, meter.limit)
    }
  }
}

fn fastest(air: Air, cells: Cells) -> F32 {
  claim any cell in cells { identical(result, air.velocity(cell).speed()) }
  claim every cell in cells { not air.velocity(cell).speed() > result }

  var speed = air.velocity(cells[0]).speed()
  for cell in cells[1..] {
    here = air.velocity(cell).speed()
    if here > speed { speed = here }
  }

  speed
}
