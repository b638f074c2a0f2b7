// The whole cave: its stone, its leaks and its drops. Other modules can change one only through
// these methods, so its account of the mineral balances whatever they do.
import random { Rng }
import ./drop { Drop, is_lawful_move }
import ./leak { Leak }
import ./pace { Pace, habits }
import ./shedding { wets }
import ./stone { Cell, GridX, Material, PackedStone, Stone }

pub const years_per_tick = 8

// `seeped` counts the mineral that has come in by the leaks, and `drained` what has left.
pub type Cave {
  pub readonly stone: Stone,
  pub readonly leaks: List<Leak> = [],
  pub readonly drops: List<Drop> = [],
  pub readonly seeped: Int = 0,
  pub readonly drained: Int = 0,
  pub readonly year: u32 = 0,
  luck: Rng,
}
  // Every unit of mineral is in stone, in a drop or down the drain.
  claim @seeped == @stone.calcite.sum() + @drops.sum(mineral_of) + @drained
  claim @drained >= 0
  claim every leak in @leaks {
    if leak.is_sealed { not leak.has_a_way_out(@stone) }
  }

fn mineral_of(drop: Drop) -> Int { drop.mineral }

// A cave with nothing in it, not even bedrock.
pub fn Cave.new(seed: Int) -> Cave { Cave { stone: Stone(), luck: random.new(seed) } }

pub fn Cave.mineral_in_drops(self) -> Int { @drops.sum(mineral_of) }

// ## Time

// Drops take turns, so each meets the stone at some stage of the tick's growth.
spec fn took_its_turn(before: Drop, after: Drop, first: Stone, last: Stone) -> Bool {
  after.mineral <= before.mineral and any met: Stone {
    met.has_grown_from(first) and last.has_grown_from(met) and is_lawful_move(before, after, met)
  }
}

spec fn grew_where_wet(drops: [Drop], first: Stone, last: Stone) -> Bool {
  last.has_grown_from(first) and every cell: Cell {
    last.calcite_at(cell) == first.calcite_at(cell) or any drop in drops { wets(drop, last, cell) }
  }
}

spec fn drops_due(leaks: [Leak], stone: Stone) -> Int {
  leaks.count(leak => leak.is_due() and leak.has_a_way_out(stone))
}

spec fn kept_time(before: [Leak], after: [Leak]) -> Bool {
  after.size == before.size and every k, leak in before { after[k].comes_after(leak) }
}

pub fn Cave.tick(edit self) {
  spec staying = (old @drops).filter(drop => drop.at.y < stone.height and drop.motion != :gone)

  // Each drop that hasn't left makes one move, by the rules in drop.stet.
  claim @drops.size >= staying.size
    and every k, drop in staying { took_its_turn(drop, @drops[k], old @stone, @stone) }

  // So water on a wall runs down it, unless this tick's calcite has taken the room.
  claim every k, drop in staying {
    if drop.has_a_wall(old @stone)
        and drop.is_clinging(@stone)
        and not @stone.is_solid(drop.at.below()) {
      @drops[k].motion == :running and @drops[k].at == drop.at.below()
    }
  }

  // Any other drop has just come out of a leak.
  claim every k in staying.size..@drops.size {
    any leak in old @leaks { leak.is_source_of(@stone, @drops[k]) }
  }

  // Every leak keeps to its pace, unless it's sealed in.
  claim kept_time(old @leaks, @leaks)
  claim @drops.size == staying.size + drops_due(old @leaks, @stone)

  claim @seeped == old @seeped + pace.load * (@drops.size - staying.size)
  claim @drained == old @drained + (old @drops).sum(mineral_of) - staying.sum(mineral_of)
  claim grew_where_wet(staying, old @stone, @stone)
  claim @year == (old @year).saturating_add(years_per_tick)

  @year = @year.saturating_add(years_per_tick)
  @drain()
  @move_drops()
  @drip()
}

fn Cave.move_drops(edit self) {
  proved require every drop in @drops { not drop.is_in_lake() }
  claim @drops.size == old @drops.size
    and every k, drop in old @drops { took_its_turn(drop, @drops[k], old @stone, @stone) }

  claim grew_where_wet(old @drops, old @stone, @stone)
  claim @stone.calcite.sum() >= old @stone.calcite.sum()
  claim identical(self, Cave { ..old self, stone: @stone, drops: @drops })

  for turn, edit drop in @drops {
    invariant every k in 0..turn {
      took_its_turn((old @drops)[k], @drops[k], old @stone, @stone)
    }

    invariant every k in turn..@drops.size { @drops[k] == (old @drops)[k] }
    invariant grew_where_wet(old @drops, old @stone, @stone)

    shedding.shed(edit drop, edit @stone, @year)
    drop.move(@stone)
  }
}

// What a drop still carries goes down the drain when it reaches the lake, or is gone into the rock.
fn Cave.drain(edit self) {
  claim @drops == (old @drops).filter(drop => drop.at.y < stone.height and drop.motion != :gone)

  @drained += @drops.filter(drop => has_left(drop)).sum(mineral_of)
  @drops.retain(drop => not has_left(drop))
}

fn has_left(drop: Drop) -> Bool { drop.is_in_lake() or drop.motion == :gone }

fn Cave.drip(edit self) {
  claim @drops.size >= old @drops.size and every k, drop in old @drops { @drops[k] == drop }
  claim every k in old @drops.size..@drops.size {
    any leak in old @leaks { leak.is_source_of(@stone, @drops[k]) }
  }

  claim kept_time(old @leaks, @leaks)
  claim @drops.size == old @drops.size + drops_due(old @leaks, @stone)
  claim @seeped == old @seeped + pace.load * (@drops.size - old @drops.size)

  for turn, edit leak in @leaks {
    invariant @drops.size == old @drops.size + drops_due((old @leaks)[..turn], @stone)

    drop = leak.drip(@stone, edit @luck) else continue
    @seeped = @seeped.checked_add(pace.load) else account_is_full()
    @drops.push(drop)
  }
}

// With a leak at every x, it would take years of hurrying to get here.
pub fn account_is_full() -> never { panic("more mineral has come in than an Int can count") }

// ## What a visitor can change

// Opens a leak, or changes the pace of the one that's already there.
pub fn Cave.set_leak(edit self, x: GridX, pace: Pace) {
  match @leaks.find_where(leak => leak.x == x) {
    some(k) => @leaks[k].pace = pace
    none => @leaks.push(Leak { x, pace, waited: habits(pace).interval })
  }
}

pub fn Cave.plug_leak(edit self, x: Int) { @leaks.retain(leak => leak.x != x) }

// Whether the leak at `from` is now at `to`, and all else is just as it was.
pub spec fn Cave.has_moved_leak(self, before: Cave, from: Int, to: Int) -> Bool {
  identical(self, Cave { ..before, leaks: @leaks })
    and @leaks.size == before.leaks.size
    and every k, leak in before.leaks {
      if leak.x == from {
        @leaks[k].x == to and @leaks[k].pace == leak.pace and @leaks[k].waited == leak.waited
      } else {
        @leaks[k] == leak
      }
    }
}

// The leak keeps its turn among the others, and the time to its next drop.
pub fn Cave.move_leak(edit self, from: GridX, to: GridX) {
  claim @has_moved_leak(old self, from, to)

  for edit leak in @leaks {
    if leak.x == from { (leak.x, leak.is_sealed) = (to, false) }
  }
}

// Calcite that's cut away or built over is washed down the drain.
pub fn Cave.replace(edit self, cell: Cell, material: Material) {
  claim @seeped == old @seeped and @drops == old @drops
  claim @drained == old @drained + old @stone.calcite_at(cell)
  claim @stone.is_same_but_for(cell, old @stone)

  @drained += @stone.replace(cell, material)
  for edit leak in @leaks { leak.is_sealed = false }
}

// ## Snapshots

// A browser takes less than this for a drop, a leak or an edit.
pub const bytes_per_record = 256.0

// All that there is to a cave, in less memory.
pub type Snapshot {
  stone: PackedStone,
  leaks: List<Leak>,
  drops: List<Drop>,
  seeped: Int,
  drained: Int,
  year: u32,
  luck: Rng,
}
  claim @seeped == @stone.unpack().calcite.sum() + @drops.sum(mineral_of) + @drained
  claim @drained >= 0
  claim every leak in @leaks {
    if leak.is_sealed { not leak.has_a_way_out(@stone.unpack()) }
  }

pub fn Cave.snapshot(self) -> Snapshot {
  claim identical(result.restore(), self)

  Snapshot {
    stone: @stone.pack(),
    leaks: @leaks,
    drops: @drops,
    seeped: @seeped,
    drained: @drained,
    year: @year,
    luck: @luck,
  }
}

pub fn Snapshot.bytes(self) -> F64 {
  F64(stone.packed_bytes) + F64(@leaks.size + @drops.size) * bytes_per_record
}

pub fn Snapshot.restore(self) -> Cave {
  Cave {
    stone: @stone.unpack(),
    leaks: @leaks,
    drops: @drops,
    seeped: @seeped,
    drained: @drained,
    year: @year,
    luck: @luck,
  }
}
