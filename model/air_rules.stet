// What a step has to do, said one cell at a time. None of this is built into the library.

part of air

spec fn Air.held(self, x: Int, y: Int, plane: Int) -> F32 {
  @amounts[y * (planes * @walls.extent.width) + plane * @walls.extent.width + x]
}

spec fn Air.velocity_in(self, cell: Cell) -> Velocity {
  Cell { x, y } = cell
  velocity_of([
    @held(x, y, 0),
    @held(x, y, 1),
    @held(x, y, 2),
    @held(x, y, 3),
    @held(x, y, 4),
    @held(x, y, 5),
    @held(x, y, 6),
    @held(x, y, 7),
  ])
}

// Air comes from the neighbor on one side only if that link is open. Otherwise the cell gets back
// what it sent that way.
spec fn Air.coming_from(self, cell: Cell, side: Direction) -> F32 {
  if (@walls.closed[@walls.extent.index(cell)] & side.bit()) != 0 {
    @held(cell.x, cell.y, Int(side))
  } else {
    @held(cell.x + side.dx, cell.y + side.dy, (Int(side) + 4) % 8)
  }
}

spec fn Air.arrivals(self, cell: Cell) -> [F32; planes] {
  [
    @coming_from(cell, :west),
    @coming_from(cell, :south),
    @coming_from(cell, :south_west),
    @coming_from(cell, :south_east),
    @coming_from(cell, :east),
    @coming_from(cell, :north),
    @coming_from(cell, :north_east),
    @coming_from(cell, :north_west),
    @held(cell.x, cell.y, at_rest),
  ]
}

// The limits are written out again, so that a slip in the code's own would show. A NaN isn't sound.
spec fn is_sound(arrived: [F32; planes]) -> Bool {
  opaque
  Moments { density, velocity, .. } = moments_of(arrived)
  velocity.speed() <= 0.4 and density.abs() <= 0.5
}

// The air that's about to arrive is within the model's limits, in every cell that's stepped.
pub spec fn Air.stays_sound(self) -> Bool {
  every cell: Cell {
    if @walls.extent.surrounds(cell) { is_sound(@arrivals(cell)) }
  }
}

// What a cell makes of its arrivals. It's given nothing about the air in any other cell.
spec fn collided(
  arrived: [F32; planes],
  relaxation_time: F32,
  drag: F32,
  fades: (F32, F32),
  open_wind: Velocity,
) -> [F32; planes] {
  opaque
  fade = if fades.0 > fades.1 { fades.0 } else { fades.1 }
  moments_of(arrived).mixed(relaxation_time).slowed(drag).faded(fade, open_wind).amounts()
}

spec fn Air.next_in(self, cell: Cell, open_wind: Velocity) -> [F32; planes] {
  drag = @drag[@walls.extent.index(cell)]
  collided(
    @arrivals(cell),
    @relaxation_time,
    drag,
    (@column_fade[cell.x], @row_fade[cell.y]),
    open_wind,
  )
}

// Nothing is left of any earlier step.
pub spec fn Air.is_still(self) -> Bool {
  (every amount in @amounts { identical(amount, 0.0) })
    and every amount in @scratch { identical(amount, 0.0) }
}

// The two have the same walls, hedges, border and viscosity.
pub spec fn Air.is_in_same_place_as(self, other: Air) -> Bool {
  @walls == other.walls
    and identical(
      (@drag, @column_fade, @row_fade, @relaxation_time),
      (other.drag, other.column_fade, other.row_fade, other.relaxation_time),
    )
}

// This air is one step on from `before`.
pub spec fn Air.follows(self, before: Air, open_wind: Velocity) -> Bool {
  @is_in_same_place_as(before) and every cell: Cell {
    if @walls.extent.surrounds(cell) {
      every plane in 0..planes {
        identical(@held(cell.x, cell.y, plane), before.next_in(cell, open_wind)[plane])
      }
    }
  }
}

// Every link that leads out of these cells is closed.
spec fn Air.shuts_in(self, yard: [Cell]) -> Bool {
  every cell in yard {
    @walls.extent.surrounds(cell) and every side: Direction {
      (@walls.closed[@walls.extent.index(cell)] & side.bit()) != 0
        or any other in yard { other.x == cell.x + side.dx and other.y == cell.y + side.dy }
    }
  }
}

spec fn Air.agrees_with(self, other: Air, yard: [Cell]) -> Bool {
  every cell in yard {
    every plane in 0..planes {
      identical(@held(cell.x, cell.y, plane), other.held(cell.x, cell.y, plane))
    }
  }
}

// Whatever the air outside a sealed yard is doing, it makes no difference to the air inside.
pub proof fn nothing_gets_in(
  yard: [Cell],
  calm: Air,
  stormy: Air,
  next_calm: Air,
  next_stormy: Air,
  open_wind: Velocity,
) {
  require calm.is_in_same_place_as(stormy)
  require calm.shuts_in(yard), calm.agrees_with(stormy, yard)
  require next_calm.follows(calm, open_wind), next_stormy.follows(stormy, open_wind)
  claim next_calm.agrees_with(next_stormy, yard)

  prove every cell in yard {
    every side: Direction {
      identical(calm.coming_from(cell, side), stormy.coming_from(cell, side))
    }
  }
}
