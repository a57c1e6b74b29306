// The five roads, from the easiest. Each sets the size of its crate and the crossings on offer.
import ./shaking { Crossing, Level, Spacing, Speed }

pub const lowest_speed: Speed = 60
pub const speed_step = 30

pub type SlotCount = Int where 3 <= it <= 6

// `par` is the most crossings that still count as thrifty.
pub table Road | title: Str      | slots: SlotCount | levels: Level | top_speed: Speed | par: Int {
  dairy        | "Dairy Lane"    | 3                | 3             | 300              | 3
  orchard      | "Orchard Track" | 4                | 4             | 360              | 4
  moor         | "Moor Road"     | 5                | 4             | 360              | 5
  ridge        | "Ridge Pass"    | 5                | 5             | 480              | 6
  night        | "Night Run"     | 6                | 5             | 480              | 7
}

// The levels that a bottle on this road can have, from the lowest.
pub fn Road.all_levels(self) -> List<Level> {
  claim every level: Level { result.has(level) == (level <= @levels) }

  var levels = List<Level>()
  for level in 1..=@levels { levels.push(level) }
  levels
}

// The levels that would rattle on this crossing, if the crate had them.
pub fn Road.shaken_by(self, crossing: Crossing) -> List<Level> {
  @all_levels().filter(level => crossing.shakes(level))
}

// Whether this road's crate could be packed like this.
pub fn Road.allows(self, crate: [Level]) -> Bool {
  crate.size == @slots and crate.all(level => level <= @levels)
}

// Whether the player can choose this crossing.
pub fn Road.offers(self, crossing: Crossing) -> Bool {
  crossing.speed <= @top_speed and crossing.speed % speed_step == 0
}

pub fn Road.crossings(self) -> List<Crossing> {
  claim every crossing: Crossing { result.has(crossing) == @offers(crossing) }

  var crossings = List<Crossing>()
  for speed in lowest_speed..=@top_speed by speed_step {
    crossings.extend(Spacing.all.map(spacing => Crossing { speed, spacing }))
  }

  crossings
}

// Every way to pack this road's crate.
pub fn Road.arrangements(self) -> List<List<Level>> {
  claim every crate: List<Level> { result.has(crate) == @allows(crate) }

  rows_of(@slots, @all_levels())
}

// Every row of `size` bottles that can be made from these levels.
fn rows_of(size: Size, levels: [Level]) -> List<List<Level>> {
  claim every row: List<Level> {
    result.has(row) == (row.size == size and row.all(level => levels.has(level)))
  }

  if size == 0 { return [[]] }
  starts = rows_of(size - 1, levels)
  rows = starts.flat_map(start => levels.map(level => start + [level]))

  // No row is missed, since each is a shorter row with one more bottle.
  prove every row: List<Level> {
    if row.size == size and row.all(level => levels.has(level)) { rows.has(row) }
  } by {
    if row.size == size and row.all(level => levels.has(level)) {
      start = row[..size - 1].list()
      prove starts.has(start)
      prove row == start + [row[size - 1]]
      prove levels.map(level => start + [level]).has(row)
    }
  }

  rows
}
