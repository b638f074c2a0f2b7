// The map of threads, which are stone that's a cell or two thick. The cover is so soft that it
// loses those. One pass finds their cells, and a second joins them to the stone that they hang
// from.
part of maps

// These have only the thin stone and the cells that it joins, from 1 in the middle of such a cell
// to 0 in the middle of the next. `bareness` is 1 where a thread stands clear of any thicker stone.
pub data Threads { bedrock: F32, calcite: F32, bareness: F32 }

fn Threads.of(texel: Rgba) -> Threads {
  Threads { bedrock: texel.r, calcite: texel.g, bareness: texel.b }
}

fn Threads.texel(self) -> Rgba { rgba(@bedrock, @calcite, @bareness, 1) }

// A thread's edge is low enough for cells that meet only at a corner to be joined.
pub const thread_edge: F32 = 0.36

// Bareness fades between cells as the thread does, to about a third at its edge. This brings it
// back to 1 there, so that the thread is pale across its whole width.
const bareness_gain: F32 = 3

pub fn Maps.threads_at(self, at: Vec2) -> Threads {
  sampled = Threads.of(@threads.sample(at / grid_size))
  Threads { ..sampled, bareness: saturate(sampled.bareness * bareness_gain) }
}

// Both passes give `Threads`. The first has just the thin cells, each as 0 or 1.
fn draw_threads(edit frame: Frame, cells: Texture, cover: Texture) -> Texture {
  thin = draw_map(edit frame, :rgba16_float, (x, y) => find_thin(cells, cover, x, y).texel())
  draw_map(edit frame, :rgba16_float, (x, y) => join_up(cells, thin, x, y).texel())
}

// ## Finding the thin cells

// `soften` makes the cover in sixteenths. A cell that lacks at most one corner of its eight
// neighbors has 15 or 16, and one that lacks more has 14 or fewer.
const cover_well_inside: F32 = 0.9

// Stone that's two cells thick has at most 12 sixteenths, so a cell with 13 is in something
// thicker.
const cover_over_two_thick: F32 = 0.8

// Stone is thin if none of the cells around it is well inside stone of its kind.
fn find_thin(cells: Texture, cover: Texture, x: GridX, y: GridY) -> Threads {
  // The walls and the roof go on beyond the grid.
  if x == 0 or x == width - 1 or y == 0 { return Threads { bedrock: 0, calcite: 0, bareness: 0 } }
  ((bedrock, calcite), deepest) = (solids(cells, x, y), most_cover_around(cover, x, y))

  // Calcite that only coats the rock isn't bare, so it's judged by both kinds together.
  backing = deepest.bedrock * bedrock + deepest.either * calcite
  Threads {
    bedrock: if deepest.bedrock < cover_well_inside { bedrock } else { 0 },
    calcite: if deepest.calcite < cover_well_inside { calcite } else { 0 },
    bareness: if backing < cover_over_two_thick { bedrock + calcite } else { 0 },
  }
}

// The GPU may round, so a cell counts as full from half a unit short.
const solid_share = (F32(capacity) - 0.5) / F32(capacity)

// Whether a cell is bedrock, and whether it's solid calcite, each as 0 or 1.
fn solids(cells: Texture, x: GridX, y: GridY) -> (F32, F32) {
  cell = Cover.of(cells.load(x, y))
  (cell.bedrock, if cell.calcite > solid_share { 1 } else { 0 })
}

// ## Joining them up

// A solid cell is drawn with any thread beside it, which leaves no gap where thin stone meets
// thick. A thread of calcite also reaches into the rock that it grows from, just to its own edge,
// so no crag can part them. Only the thin cells themselves are bare.
fn join_up(cells: Texture, thin: Texture, x: GridX, y: GridY) -> Threads {
  ((bedrock, calcite), (near, near_bareness)) = (solids(cells, x, y), most_thin_around(thin, x, y))
  own = Threads.of(thin.load(x, y))
  Threads {
    bedrock: bedrock * near.bedrock,
    calcite: calcite * near.either + bedrock * near.calcite * thread_edge,
    bareness: (own.bedrock + own.calcite) * near_bareness,
  }
}

// ## A cell and its eight neighbors

// The most that any one of them has. `either` counts the two kinds together.
data Most { bedrock: F32 = 0, calcite: F32 = 0, either: F32 = 0 }

fn Most.including(self, bedrock: F32, calcite: F32) -> Most {
  Most {
    bedrock: max(@bedrock, bedrock),
    calcite: max(@calcite, calcite),
    either: max(@either, bedrock + calcite),
  }
}

fn most_cover_around(cover: Texture, x: GridX, y: GridY) -> Most {
  var most = Most {}
  for down in -1..=1 {
    for right in -1..=1 {
      cell = Cover.of(cover.load(x + right, y + down))
      most = most.including(cell.bedrock, cell.calcite)
    }
  }

  most
}

// This also gives the most bareness.
fn most_thin_around(thin: Texture, x: GridX, y: GridY) -> (Most, F32) {
  var most = Most {}, bareness: F32 = 0
  for down in -1..=1 {
    for right in -1..=1 {
      cell = Threads.of(thin.load(x + right, y + down))
      (most, bareness) = (most.including(cell.bedrock, cell.calcite), max(bareness, cell.bareness))
    }
  }

  (most, bareness)
}
