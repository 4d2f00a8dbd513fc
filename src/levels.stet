// Fills in the years that have no water level.
part of study

// Returns a well's depth in each year from the table's first to its last. Between two levels
// that were entered it follows a straight line, and beyond them it stays where it was. A well
// with no levels stays at the surface.
pub fn Study.yearly_depths(self, scenario: Size, well: Size) -> List<Depth> {
  require scenario < @scenarios.size and well < @wells.size
  claim result.size == @year_count() and @are_depths_of(scenario, well, result)

  first = @readings.first() else return []
  var depths = List<Depth>()
  spec var latest = -1  // The last row so far that has a level.
  for row, reading in @readings {
    invariant -1 <= latest < row and @is_blank(scenario, well, latest + 1, row)
    invariant if latest < 0 {
      depths.size == 0
    } else {
      @level(latest, scenario, well) is not none and depths.size == @offset(latest) + 1
    }

    invariant @uses_levels(scenario, well, depths, row)
    invariant @joins_levels(scenario, well, depths, row)
    invariant @starts_level(scenario, well, depths, row)

    depth = reading.depths[scenario][well] else continue
    extend_line(edit depths, reading.year - first.year, depth)
    spec latest = row
  }

  // The last row has the latest year, so every typed level falls within the list.
  prove every earlier in 0..@readings.size { @offset(earlier) <= @offset(@readings.size - 1) }
  last_year = @readings[@readings.size - 1].year
  depths.grow_to(last_year - first.year + 1, depths.last() else 0)
  depths
}

// Continues `depths` in a straight line, until it has `depth` at the position `end`.
fn extend_line(edit depths: List<Depth>, end: Int, depth: Depth) {
  require depths.size <= end
  claim depths.size == end + 1 and depths[end] == depth
  claim every at in 0..(old depths).size { depths[at] == (old depths)[at] }
  claim if (old depths).is_empty() {
    every each in depths { each == depth }
  } else {
    is_straight(depths, (old depths).size - 1, end)
  }

  from = depths.last() else depth
  start = depths.size - 1
  for at in start + 1..end + 1 {
    invariant depths.size == at

    invariant every done in start + 1..at {
      is_near_line(
        depths[done].units - from.units,
        done - start,
        depth.units - from.units,
        end - start,
      )
    }

    depths.push(on_line(from, depth, at - start, end - start))
  }
}

fn on_line(from: Depth, to: Depth, step: Int, steps: Int) -> Depth {
  require 0 < step <= steps
  claim is_near_line(result.units - from.units, step, to.units - from.units, steps)
  claim if step == steps or from == to { result == to }

  Depth(from + ((to - from) * step).div(steps, :half_even))
}

// Returns how many years there are from the table's first to its last.
pub spec fn Study.year_count(self) -> Int {
  if @readings.is_empty() { 0 } else { @offset(@readings.size - 1) + 1 }
}

// Whether `depths` follows one well's cells in a scenario. One with no levels stays at 0.
pub spec fn Study.are_depths_of(self, scenario: Int, well: Int, depths: [Depth]) -> Bool {
  @uses_levels(scenario, well, depths, @readings.size)
    and @joins_levels(scenario, well, depths, @readings.size)
    and @starts_level(scenario, well, depths, @readings.size)
    and @ends_level(scenario, well, depths)
    and if @is_blank(scenario, well, 0, @readings.size) {
      every depth in depths { depth == 0 }
    }
}

// A level that was typed is the one that's used.
spec fn Study.uses_levels(self, scenario: Int, well: Int, depths: [Depth], rows: Int) -> Bool {
  every row in 0..rows {
    if @level(row, scenario, well) is some(typed) {
      0 <= @offset(row) < depths.size and depths[@offset(row)] == typed
    }
  }
}

// The depths between one typed level and the next lie on a straight line.
spec fn Study.joins_levels(self, scenario: Int, well: Int, depths: [Depth], rows: Int) -> Bool {
  every next in 0..rows {
    every row in 0..next {
      if @level(row, scenario, well) is not none
          and @level(next, scenario, well) is not none
          and @is_blank(scenario, well, row + 1, next) {
        is_straight(depths, @offset(row), @offset(next))
      }
    }
  }
}

// Until the first typed level, the water stays put.
spec fn Study.starts_level(self, scenario: Int, well: Int, depths: [Depth], rows: Int) -> Bool {
  every row in 0..rows {
    if @level(row, scenario, well) is some(typed) and @is_blank(scenario, well, 0, row) {
      every at in 0..@offset(row) { at < depths.size and depths[at] == typed }
    }
  }
}

// After the last typed level, the water stays put.
spec fn Study.ends_level(self, scenario: Int, well: Int, depths: [Depth]) -> Bool {
  every row in 0..@readings.size {
    if @level(row, scenario, well) is some(typed)
        and @is_blank(scenario, well, row + 1, @readings.size) {
      every at in 0..depths.size {
        if at >= @offset(row) { depths[at] == typed }
      }
    }
  }
}

// Each depth is within half a centimeter of the line between those at `from` and `to`.
spec fn is_straight(depths: [Depth], from: Int, to: Int) -> Bool {
  0 <= from < to < depths.size and every at in from..to {
    is_near_line(
      depths[at].units - depths[from].units,
      at - from,
      depths[to].units - depths[from].units,
      to - from,
    )
  }
}

spec fn is_near_line(part: Int, step: Int, whole: Int, steps: Int) -> Bool {
  -steps <= 2 * (part * steps - whole * step) <= steps
}

spec fn Study.is_blank(self, scenario: Int, well: Int, from: Int, to: Int) -> Bool {
  every row in from..to { @level(row, scenario, well) is none }
}

spec fn Study.level(self, row: Int, scenario: Int, well: Int) -> Depth? {
  cells = try (try @readings.get(row)).depths.get(scenario)
  try cells.get(well)
}

// Returns how many years after the first a row is.
spec fn Study.offset(self, row: Int) -> Int {
  if 0 <= row < @readings.size { @readings[row].year - @readings[0].year } else { 0 }
}
