// The chambers that a visitor can start from.
import shading { noise, vec2 }
import ./cave { Cave }
import ./plans { Coordinate, Outline, Plan }
import ./stone { Cell }

// A chamber has been dripping for `head_start` years when the visitor arrives.
pub table Chamber | title: Str       | head_start: Int {
  great_hall      | "The Great Hall" | 60_000
  terraces        | "The Terraces"   | 40_000
  bare            | "A bare chamber" | 0
}

table plan_of(chamber: Chamber) -> Plan {
  :great_hall => plans.great_hall
  :terraces   => plans.terraces
  :bare       => plans.bare
}

// The chamber as it is in year 0.
pub fn Chamber.build(self, seed: Int) -> Cave {
  plan = plan_of(self)
  var cave = Cave(seed)
  lay_bedrock(edit cave, plan)
  for (x, pace) in plan.leaks { cave.set_leak(x, pace) }
  cave
}

fn lay_bedrock(edit cave: Cave, plan: Plan) {
  for wall in [0, stone.width - 1] { fill(edit cave, wall, 0, stone.height) }
  for x in 0..stone.width {
    if level_at(plan.roof, x) is some(roof) { fill(edit cave, x, 0, roof) }
    if level_at(plan.floor, x) is some(floor) { fill(edit cave, x, floor, stone.height) }
    for shelf in plan.shelves {
      top = level_at(shelf, x) else continue
      from_end = min(x - shelf[0].0, shelf[shelf.size - 1].0 - x)
      fill(edit cave, x, top, top + min(4 + from_end / 3, 18))
    }
  }
}

fn fill(edit cave: Cave, x: Int, top: Int, bottom: Int) {
  for y in top..bottom { cave.replace(Cell { x, y }, :bedrock) }
}

// The outline's y at x, roughened a little, or none beyond its ends.
fn level_at(outline: Outline, x: Int) -> Coordinate? {
  next = try outline.find_where(corner => corner.0 > x)
  if next == 0 { return none }

  (from, to) = (outline[next - 1], outline[next])
  level = F32(from.1) + F32((to.1 - from.1) * (x - from.0)) / F32(to.0 - from.0)
  (level + noise(vec2(F32(x), level) * 0.19) * 3 - 1.5).to_int_clamped(-1_000, 1_000)
}
