// Turns the stone's cells into smooth maps that shaders can read at any point. They're drawn afresh
// for each frame, so they can't fall behind the cave, or be lost with the GPU.
import gpu
import graphics { Frame, Texture }
import shading { Rgba, Vec2, Vec3, exp, rgba, saturate, sqrt, transparent, vec2, vec3 }
import ./stone { GridX, GridY, Stone, capacity, cell_count, height, width }

part threads

// Places in the picture are measured in cells.
pub const grid_size = vec2(F32(width), F32(height))

// How far a point is from the nearer side of the grid. It's negative beyond that side.
pub fn inside_walls(at: Vec2) -> F32 { min(at.x, grid_size.x - at.x) }

pub type Maps { cover: Texture, threads: Texture, ages: Texture, bulk: Texture, relief: Texture }

// How much of each there is around a point, from 0 to 1. Their edges are at about a half.
pub data Cover { bedrock: F32, calcite: F32, curtain: F32 }

fn Cover.of(texel: Rgba) -> Cover {
  Cover { bedrock: texel.r, calcite: texel.g, curtain: texel.b }
}

// Which way the calcite faces, and how many cells thick it is from front to back.
pub data Relief { normal: Vec3, thickness: F32 }

// When the calcite was laid, and how tightly its layers are packed.
pub data Age { millennia: F32, change_per_cell: F32 }

pub fn Maps.cover_at(self, at: Vec2) -> Cover { Cover.of(@cover.sample(at / grid_size)) }

// The cover over a wide area, for soft shadows.
pub fn Maps.bulk_at(self, at: Vec2) -> Cover { Cover.of(@bulk.sample(at / grid_size)) }

pub fn Maps.relief_at(self, at: Vec2) -> Relief {
  texel = @relief.sample(at / grid_size)
  Relief { normal: vec3(texel.r, texel.g, 1).normalize_or_zero(), thickness: texel.b }
}

// Not every GPU can blend 32-bit texels itself.
pub fn Maps.age_at(self, at: Vec2) -> Age {
  corner = (at - 0.5).map(shading.floor)
  (x, y) = (corner.x.to_int_clamped(0, width), corner.y.to_int_clamped(0, height))
  part = at - 0.5 - corner
  upper = @ages.load(x, y).mix(@ages.load(x + 1, y), part.x)
  lower = @ages.load(x, y + 1).mix(@ages.load(x + 1, y + 1), part.x)
  texel = upper.mix(lower, part.y)
  Age { millennia: texel.r, change_per_cell: texel.g }
}

pub fn Maps.draw(edit frame: Frame, stone: Stone) -> Maps {
  words = gpu.Buffer.of(pack(stone))
  cells = draw_map(edit frame, :rgba32_float, (x, y) => {
    unpack(words.items().get(y * width + x) else panic("there's a word for each cell"))
  })

  cover = draw_map(edit frame, :rgba16_float, (x, y) => soften(cells, x, y).rgb().opaque())
  threads = draw_threads(edit frame, cells, cover)
  mean_ages = draw_map(edit frame, :r32_float, (x, y) => mean_age(cells, x, y))
  ages = draw_map(edit frame, :rg32_float, (x, y) => age_and_change(mean_ages, x, y))
  across = draw_map(edit frame, :rgba16_float, (x, y) => blur(step => {
    texel = cover.load(x + step, y)
    texel.rgb().with_alpha(texel.g + texel.r * 0.7)
  }))

  bulk = draw_map(edit frame, :rgba16_float, (x, y) => blur(step => across.load(x, y + step)))
  relief = draw_map(edit frame, :rgba16_float, (x, y) => slopes(cover, bulk, x, y))
  Maps { cover, threads, ages, bulk, relief }
}

inline fn draw_map(
  edit frame: Frame,
  format: graphics.Format,
  texel: pure fn(GridX, GridY) -> Rgba,
) -> Texture {
  frame.render_to_texture(width, height, transparent, format: format, (edit pass) => {
    pass.fill_with_alpha(
      :replace,
      pixel => texel(pixel.x.to_int_clamped(0, width - 1), pixel.y.to_int_clamped(0, height - 1)),
    )
  })
}

// A cell goes to the GPU as one word. From the low end, it has a bit for bedrock, a bit for
// curtains, 10 bits of calcite, and its year in steps of eight.
fn pack(stone: Stone) -> List<u32> {
  var words = List.filled(cell_count, u32(0))
  for k, calcite in stone.calcite {
    words[k] = if calcite == 0 {
      u32(stone.bedrock[k])
    } else {
      (u32(stone.curtains[k]) << 1) | (calcite << 2) | ((stone.years[k] >> 3) <<% 12)
    }
  }

  words
}

// The curtain and the age are weighted by the calcite, so that they can be averaged.
fn unpack(word: u32) -> Rgba {
  calcite = F32((word >> 2) & 1023) / F32(capacity)
  rgba(F32(word & 1), calcite, F32((word >> 1) & 1) * calcite, F32(word >> 12) * 0.008 * calcite)
}

fn soften(cells: Texture, x: GridX, y: GridY) -> Rgba {
  var sum = transparent
  for down in -1..=1 {
    for right in -1..=1 {
      sum += cells.load(x + right, y + down) * F32((2 - right * right) * (2 - down * down))
    }
  }

  sum / 16
}

fn mean_age(cells: Texture, x: GridX, y: GridY) -> Rgba {
  var sum = transparent
  for down in -2..=2 {
    for right in -2..=2 {
      sum += cells.load(x + right, y + down) * exp(F32(right * right + down * down) * -0.4)
    }
  }

  rgba(sum.a / max(sum.g, 0.00001), 0, 0, 1)
}

fn age_and_change(ages: Texture, x: GridX, y: GridY) -> Rgba {
  across = ages.load(x + 1, y).r - ages.load(x - 1, y).r
  down = ages.load(x, y + 1).r - ages.load(x, y - 1).r
  rgba(ages.load(x, y).r, vec2(across, down).length() / 2, 0, 1)
}

// Blurs the colors widely along one line, and the alpha by less.
inline fn blur(texel_at: fn(Int) -> Rgba) -> Rgba {
  var sum = transparent
  for step in -14..=14 {
    wide = bell(F32(step), 6)
    sum += texel_at(step) * rgba(wide, wide, wide, bell(F32(step), 2.2))
  }

  sum
}

fn bell(x: F32, spread: F32) -> F32 { exp(x * x / (-2 * spread * spread)) / (spread * 2.5) }

fn slopes(cover: Texture, bulk: Texture, x: GridX, y: GridY) -> Rgba {
  rgba(
    (bulge(cover, bulk, x - 1, y) - bulge(cover, bulk, x + 1, y)) / 2,
    (bulge(cover, bulk, x, y - 1) - bulge(cover, bulk, x, y + 1)) / 2,
    bulge(cover, bulk, x, y),
    1,
  )
}

// How far the calcite stands out of the picture. Adding up three blurs rounds off a straw and a
// column alike. Bedrock counts too, so that a formation has no rounded edge where it's rooted.
fn bulge(cover: Texture, bulk: Texture, x: Int, y: Int) -> F32 {
  (sharp, blurred) = (cover.load(x, y), bulk.load(x, y))
  (sharp.g + sharp.r) * 1.5
    + blurred.a * 3.5
    + (blurred.g - blurred.b * 0.85 + blurred.r * 0.6) * 13
}
