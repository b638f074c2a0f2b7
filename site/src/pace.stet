// How fast a leak drips, and how that divides each drop's mineral between the roof and the floor.

// Every drop starts with this many units of mineral, however fast its leak is.
pub const load = 2400

pub type Pace = Int where 1 <= it <= 9

// The pace that's this many steps faster, or else the fastest or the slowest.
pub fn stepped(pace: Pace, steps: i8) -> Pace { (pace + steps).clamp(1, 9) }

// `interval` is the ticks from one drop to the next, which is also how long a drop hangs before it
// falls. It leaves `at_tip` units where it hangs, and `on_roof` for each cell that it runs along
// overhead. After it lands, its mineral lasts for about `spread` cells. A straw can carry
// the leak's water for at most `straw` cells before it clogs.
pub data Habits { interval: Size, at_tip: Size, on_roof: Size, spread: Size, straw: Size }
  where interval > 0 and spread > 0

pub table habits(pace: Pace) -> Habits {
  1 => Habits { interval: 96, at_tip: 2300, on_roof: 50, spread: 3, straw: 220 }
  2 => Habits { interval: 66, at_tip: 1400, on_roof: 42, spread: 3, straw: 130 }
  3 => Habits { interval: 45, at_tip: 900, on_roof: 34, spread: 4, straw: 30 }
  4 => Habits { interval: 30, at_tip: 600, on_roof: 27, spread: 5, straw: 14 }
  5 => Habits { interval: 21, at_tip: 380, on_roof: 21, spread: 6, straw: 10 }
  6 => Habits { interval: 15, at_tip: 220, on_roof: 16, spread: 9, straw: 8 }
  7 => Habits { interval: 11, at_tip: 132, on_roof: 11, spread: 13, straw: 6 }
  8 => Habits { interval: 8, at_tip: 72, on_roof: 7, spread: 19, straw: 5 }
  9 => Habits { interval: 6, at_tip: 36, on_roof: 4, spread: 28, straw: 4 }
}

pub const longest_interval = habits(1).interval

pub proof fn slower_leaks_leave_more_overhead(slow: Pace, fast: Pace) {
  require slow < fast
  claim habits(slow).interval > habits(fast).interval
  claim habits(slow).at_tip > habits(fast).at_tip and habits(slow).on_roof > habits(fast).on_roof
}

// Water spreads farther in wet ages than in dry ones, which gives a stalagmite its knuckles. These
// are percentages of the usual spread.
const wetness = [100, 130, 85, 70, 120, 95, 140, 75, 105, 65, 125]
const years_per_age = 5_000

pub fn spread_in(year: u32, pace: Pace) -> Int {
  habits(pace).spread * wetness[year / years_per_age % wetness.size] / 100
}
