// The cave's stone, as a grid of cells with y running down. A cell is either bedrock, or room that
// calcite fills a unit at a time. Beyond the top and the sides there's only bedrock, and below the
// last row is the lake.

pub const width = 512
pub const height = 256
pub const cell_count = width * height

// A cell turns solid once it holds this many units of mineral.
pub const capacity = 1000

pub type Fill = u32 where it <= capacity

pub type GridX = Int where 0 <= it < width
pub type GridY = Int where 0 <= it < height

pub data Cell { x: Int, y: Int }

pub inline fn Cell.offset(self, right: Int, down: Int) -> Cell {
  proved require (@x + right).abs() <= Int.max_value() and (@y + down).abs() <= Int.max_value()

  Cell { x: @x + right, y: @y + down }
}

pub inline fn Cell.above(self) -> Cell {
  proved require @is_near_cave()

  @offset(0, -1)
}

pub inline fn Cell.below(self) -> Cell {
  proved require @is_near_cave()

  @offset(0, 1)
}

pub inline fn Cell.is_inside(self) -> Bool { 0 <= @x < width and 0 <= @y < height }
pub inline fn Cell.index(self) -> Int { @y * width + @x }

// Where water can be: in the grid, or on the lake just below it.
pub inline fn Cell.is_in_cave(self) -> Bool { 0 <= @x < width and 0 <= @y <= height }

// Strokes and searches go past the grid's edges, but never so far that arithmetic could overflow.
pub spec fn Cell.is_near_cave(self) -> Bool { -2_000 <= @x <= 2_000 and -2_000 <= @y <= 2_000 }

pub fn Cell.neighbors(self) -> [Cell; 4] {
  proved require @is_near_cave()

  [@above(), @below(), @offset(-1, 0), @offset(1, 0)]
}

// When and how a cell's latest calcite was laid. This only changes how it looks.
pub data Layer { year: u32, is_curtain: Bool = false }

pub type Stone {
  pub readonly bedrock: List<Bool>,
  pub readonly calcite: List<Fill>,
  pub readonly years: List<u32>,
  pub readonly curtains: List<Bool>,
} where bedrock.size == calcite.size == years.size == curtains.size == cell_count
  // No mineral is hidden in the bedrock.
  claim every k in 0..cell_count {
    if @bedrock[k] { @calcite[k] == 0 }
  }

pub fn Stone.new() -> Stone {
  claim result.calcite.sum() == 0

  Stone {
    bedrock: List.filled(cell_count, false),
    calcite: List.filled(cell_count, 0),
    years: List.filled(cell_count, 0),
    curtains: List.filled(cell_count, false),
  }
}

pub inline fn Stone.is_bedrock(self, cell: Cell) -> Bool {
  if cell.is_inside() { @bedrock[cell.index()] } else { cell.y < height }
}

pub inline fn Stone.calcite_at(self, cell: Cell) -> Fill {
  if cell.is_inside() { @calcite[cell.index()] } else { 0 }
}

pub inline fn Stone.is_solid(self, cell: Cell) -> Bool {
  claim result == (@is_bedrock(cell) or @calcite_at(cell) == capacity)

  if not cell.is_inside() { return cell.y < height }
  index = cell.index()
  @bedrock[index] or @calcite[index] == capacity
}

// Whether the cell is solid calcite.
pub spec fn Stone.is_dripstone(self, cell: Cell) -> Bool {
  @is_solid(cell) and not @is_bedrock(cell)
}

// Whether a cell's row is all solid calcite from there to `to_x`, leaving out both ends.
pub spec fn Stone.is_dripstone_between(self, from: Cell, to_x: Int) -> Bool {
  every x in 0..width {
    if from.x < x < to_x or to_x < x < from.x { @is_dripstone(Cell { x, y: from.y }) }
  }
}

// Whether the bedrock is as it was, and no cell has lost any calcite.
pub spec fn Stone.has_grown_from(self, earlier: Stone) -> Bool {
  @bedrock == earlier.bedrock and every k in 0..cell_count { @calcite[k] >= earlier.calcite[k] }
}

// How many of the cell's four sides touch solid stone.
pub inline fn Stone.solid_sides(self, cell: Cell) -> Int {
  proved require cell.is_near_cave()

  Int(@is_solid(cell.above()))
    + Int(@is_solid(cell.below()))
    + Int(@is_solid(cell.offset(-1, 0)))
    + Int(@is_solid(cell.offset(1, 0)))
}

// Turns as much of the offered mineral into calcite as the cell has room for, and returns how much
// that was.
pub fn Stone.deposit(edit self, cell: Cell, offered: Size, layer: Layer) -> Size {
  claim result <= offered and @calcite.sum() == old @calcite.sum() + result

  // Calcite never grows in midair, or inside other stone.
  claim if result > 0 { old @solid_sides(cell) > 0 and not old @is_solid(cell) }
  claim @bedrock == old @bedrock
  claim every k in 0..cell_count {
    @calcite[k] == (old @calcite)[k] + (if k == cell.y * width + cell.x { result } else { 0 })
  }

  claim every other: Cell {
    other == cell or @calcite_at(other) == (old self).calcite_at(other)
  }

  claim if cell.is_inside() and not old @is_solid(cell) and old @solid_sides(cell) > 0 {
    result == min(offered, capacity - old @calcite_at(cell))
  }

  if offered == 0 or not cell.is_inside() { return 0 }
  if @is_solid(cell) or @solid_sides(cell) == 0 { return 0 }

  index = cell.index()
  taken = min(offered, capacity - Int(@calcite[index]))
  @calcite[index] += u32(taken)
  @years[index] = layer.year
  @curtains[index] = layer.is_curtain
  taken
}

pub type Material = air | bedrock

pub spec fn Stone.is_same_but_for(self, changed: Cell, earlier: Stone) -> Bool {
  every cell: Cell {
    cell == changed
      or (@is_bedrock(cell) == earlier.is_bedrock(cell)
        and @calcite_at(cell) == earlier.calcite_at(cell))
  }
}

// Replaces whatever is in the cell, and returns the mineral that it held.
pub fn Stone.replace(edit self, cell: Cell, material: Material) -> Size {
  claim @calcite.sum() == old @calcite.sum() - result
  claim if cell.is_inside() { @is_solid(cell) == (material == :bedrock) }
  claim result == old @calcite_at(cell) and @is_same_but_for(cell, old self)

  if not cell.is_inside() { return 0 }
  index = cell.index()
  freed = @calcite[index]
  @calcite[index] = 0
  @bedrock[index] = material == :bedrock
  freed
}

// ## Packing

// In a browser, stone takes up to 24 bytes for each cell until it's packed.
pub const packed_bytes = 6 * cell_count

// From the low end, a cell's word has a bit for bedrock, a bit for curtains, and then its calcite.
type Word = u16 where it / 4 <= capacity and (it % 2 == 0 or it < 4)

pub type PackedStone { words: List<Word>, years: List<u32> }
  where words.size == years.size == cell_count

pub fn Stone.pack(self) -> PackedStone {
  claim identical(result.unpack(), self)

  PackedStone {
    words: List.filled_by(
      cell_count,
      k => u16(@bedrock[k]) + 2 * u16(@curtains[k]) + 4 * u16(@calcite[k]),
    ),
    years: @years,
  }
}

pub fn PackedStone.unpack(self) -> Stone {
  Stone {
    bedrock: @words.map(word => word % 2 == 1),
    calcite: @words.map(word => Fill(word / 4)),
    years: @years,
    curtains: @words.map(word => word / 2 % 2 == 1),
  }
}
