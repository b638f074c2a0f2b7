// What the Year slider shows of the timeline.
import ./timeline { step_at_or_after, step_at_or_before }
import ./world { World }

// `year` is the one that's shown, or that a jump is heading for.
pub data Dial { first_year: Size = 0, year: Size = 0, last_year: Size = 0, is_busy: Bool = false }

pub fn Dial.of(world: World) -> Dial {
  Dial {
    first_year: world.history.timeline.first_year(),
    year: world.year(),
    last_year: world.history.timeline.last_year,
    is_busy: world.is_busy(),
  }
}

pub fn Dial.is_in_past(self) -> Bool { @year < @last_year }

// A slider stops only at whole steps, so its two ends stand for the first year and the last.
pub fn Dial.near_end(self) -> Int { step_at_or_before(@first_year) }
pub fn Dial.far_end(self) -> Int { step_at_or_after(@last_year) }

pub fn Dial.thumb(self) -> Int {
  if @is_in_past() { step_at_or_before(@year) } else { @far_end() }
}

pub fn Dial.percent_at(self, step: Int) -> F64 {
  100 * (F64(step) - F64(@near_end())) / max(F64(@far_end() - @near_end()), 1)
}
