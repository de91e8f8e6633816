import ./shapes { Sketches, block, outline_of, paper_yard, small }

fn Walls.is_closed(self, x: Line, y: Line, direction: Direction) -> Bool {
  (@closed[y * @extent.width + x] & direction.bit()) != 0
}

// Returns the cells that can be reached from one, along open links.
fn Walls.reach(self, x: Line, y: Line) -> Set<(Int, Int)> {
  var seen = Set<(Int, Int)>(), waiting: List<(Int, Int)> = [(x, y)]
  while waiting.pop() is some((at_x, at_y)) {
    if seen.has((at_x, at_y)) { continue }
    seen.add((at_x, at_y))
    if not @extent.surrounds(Cell { x: at_x, y: at_y }) { continue }

    for way in Direction.all {
      if not @is_closed(at_x, at_y, way) { waiting.push((at_x + way.dx, at_y + way.dy)) }
    }
  }

  seen
}

test "a block fills the cells that it covers, and no others" {
  walls = Walls.new(small, [block(5, 6, 9, 8)])
  for y in 0..small.height {
    for x in 0..small.width {
      expect walls.is_solid(Cell { x, y }) == (5 <= x < 9 and 6 <= y < 8)
    }
  }

  expect walls.is_closed(4, 6, :east) and not walls.is_closed(4, 6, :north)
}

test "walls with no thickness seal a yard, even diagonally" {
  sealed = Walls.new(small, paper_yard()).reach(9, 9)
  expect sealed.size > 40 and not sealed.has((1, 1))

  expect Walls.new(small, paper_yard()[1..]).reach(9, 9).has((1, 1))
}

test "two blocks that touch at a corner leave no gap" {
  walls = Walls.new(small, [block(4, 4, 8, 8), block(8, 8, 12, 12)])
  expect walls.is_closed(7, 8, :south_east) and walls.is_closed(8, 7, :north_west)
}

test "an alley one cell wide stays open" {
  walls = Walls.new(small, [block(4, 4, 8, 12), block(9, 4, 13, 12)])
  for y in 3..12 { expect not walls.is_closed(8, y, :north) }
}

// If a link were closed from only one end, air would be made or lost there.
test "a link is closed from both ends, exactly where a building is" (sketches: Sketches) {
  outlines = sketches.map(sketch => outline_of(sketch))
  walls = Walls.new(small, outlines)
  for y in 1..small.height - 1 {
    for x in 1..small.width - 1 {
      for way in Direction.all {
        path = Segment {
          from: Position { x: x * 1024 + 512, y: y * 1024 + 512 },
          to: Position { x: (x + way.dx) * 1024 + 512, y: (y + way.dy) * 1024 + 512 },
        }

        is_built_on = outlines.any(outline => blocks(outline, path) or encloses(outline, path.to))
        back = Direction.all[(Int(way) + 4) % 8]
        expect walls.is_closed(x, y, way) == is_built_on
        expect walls.is_closed(x + way.dx, y + way.dy, back) == is_built_on
      }
    }
  }
}
