// Groups a site's winds by direction, and turns them from round to round. A wind's speed only
// scales its results, so the winds from one direction can share a run.

import ./site { Wind }

// A wind's direction, by the order in which they run, and its position in that direction's list.
pub data Place { direction: Size, slot: Size }

pub type Rose {
  pub readonly winds: List<Wind>,
  // For each direction, the positions of its winds.
  pub readonly directions: List<List<Size>>,
  // For each wind, where it is in `directions`.
  pub readonly places: List<Place>,
}
  claim is_indexed(@directions, @places) and @places.size == @winds.size
  claim is_in_listed_order(@directions)
  claim shares_by_bearing(@winds, @places)

// Each wind is in just one direction's list, at its own place.
spec fn is_indexed(directions: [List<Size>], places: [Place]) -> Bool {
  (every wind, place in places {
    place.direction < directions.size
      and place.slot < directions[place.direction].size
      and directions[place.direction][place.slot] == wind
  })
    and (every direction, winds in directions {
      winds.size > 0 and every slot, wind in winds {
        wind < places.size and places[wind].direction == direction and places[wind].slot == slot
      }
    })
}

// Each direction begins with its first wind, and they're in the order of those winds.
spec fn is_in_listed_order(directions: [List<Size>]) -> Bool {
  every direction, winds in directions {
    winds.size > 0
      and (every wind in winds { winds[0] <= wind })
      and every earlier in directions[..direction] { earlier.size > 0 and earlier[0] < winds[0] }
  }
}

// Two winds share a run if they're from exactly the same direction, and only then.
spec fn shares_by_bearing(winds: [Wind], places: [Place]) -> Bool {
  places.size <= winds.size and every i, first in places {
    every j, second in places {
      (first.direction == second.direction) == identical(bearing(winds[i]), bearing(winds[j]))
    }
  }
}

pub fn Rose.new(winds: [Wind]) -> Rose {
  claim identical(result.winds, winds)

  var directions = List<List<Size>>(), places = List<Place>(), known = Map<u64, Size>()
  for position, wind in winds {
    invariant places.size == position
      and every i, place in places { known.get(bearing(winds[i]).bits()) == place.direction }

    invariant every _, direction in known { direction < directions.size }
    invariant every key, direction in known {
      every other_key, other in known { (direction == other) == (key == other_key) }
    }

    direction: Size = known.get_or_insert(bearing(wind).bits(), directions.size)
    if direction == directions.size { directions.push([]) }
    places.push(Place { direction, slot: directions[direction].size })
    directions[direction].push(position)
  }

  Rose { winds, directions, places }
}

// The winds that share one direction's run.
pub fn Rose.winds_from(self, direction: Size) -> List<Wind> {
  @directions[direction].map(wind => @winds[wind])
}

// Where a wind blows from. North is 0, whether it was given as 0, -0 or 360.
pub fn bearing(wind: Wind) -> F64 {
  if wind.from_degrees == 0.0 or wind.from_degrees == 360.0 { 0.0 } else { wind.from_degrees }
}

// Where a wind blows from in one round. The sector is cut into a slice for each round, and the wind
// comes down the middle of that.
pub fn turned(from_degrees: F64, sector: F64, round: Size, rounds: Int) -> F64 {
  (from_degrees + sector * F64(2 * round + 1 - rounds) / F64(2 * rounds)).floor_mod(360.0)
}
