// What a visitor can hold besides the lamp.

pub table Tool | label: Str | hint: Str {
  leak         | "Leak"     | "Tap to open a leak overhead, or tap a blue mark to change one."
  ceiling      | "Ceiling"  | "Drag to draw a new ceiling. A leak on a slope grows a curtain."
  rock         | "Rock"     | "Drag to build a ledge for the water to spill over."
  chisel       | "Chisel"   | "Drag to cut stone away. It goes down the drain."
}
