// How fast a leak drips, and how that divides each drop's mineral between the roof and the floor.

// Every drop starts with this many units of mineral, however fast its leak is.
pub const load = 2400

pub type Pace = Int where 1 <= it <= 9

// `interval` is the ticks from one drop to the next, which is also how long a drop hangs before it
// falls. It leaves `at_tip` units where it hangs, and `on_roof` for each cell that it runs along
// overhead. After it lands, its mineral lasts for about `spread` cells. A straw can carry
// the leak's water for at most `straw` cells before it clogs.
pub data Habits { interval: Size, at_tip: Size, on_roof: Size, spread: Size, straw: Size }
  where interval > 0 and spread > 0

pub table habits(pace: Pace) -> Habits {
  1 => Habits { interval: 96, at_tip: 2200, on_roof: 40, spread: 3, straw: 130 }
  2 => Habits { interval: 66, at_tip: 1400, on_roof: 36, spread: 4, straw: 100 }
  3 => Habits { interval: 45, at_tip: 800, on_roof: 32, spread: 5, straw: 60 }
  4 => Habits { interval: 30, at_tip: 450, on_roof: 28, spread: 6, straw: 36 }
  5 => Habits { interval: 21, at_tip: 260, on_roof: 22, spread: 8, straw: 24 }
  6 => Habits { interval: 15, at_tip: 150, on_roof: 16, spread: 11, straw: 16 }
  7 => Habits { interval: 11, at_tip: 80, on_roof: 11, spread: 15, straw: 12 }
  8 => Habits { interval: 8, at_tip: 40, on_roof: 7, spread: 21, straw: 10 }
  9 => Habits { interval: 6, at_tip: 18, on_roof: 4, spread: 30, straw: 8 }
}

pub proof fn slower_leaks_leave_more_overhead(slow: Pace, fast: Pace) {
  require slow < fast
  claim habits(slow).interval > habits(fast).interval
  claim habits(slow).at_tip > habits(fast).at_tip and habits(slow).on_roof > habits(fast).on_roof
}
