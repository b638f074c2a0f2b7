// What a visitor can hold besides the lamp.

pub table Tool | label: Str | hint: Str {
  leak         | "Leak"     | "Tap to open a leak overhead. Tap a blue mark to change its leak, or drag the mark to move it (keys: A and D)."
  ceiling      | "Ceiling"  | "Drag to draw a new ceiling. A leak on a slope grows a curtain."
  rock         | "Rock"     | "Drag to build a ledge for the water to spill over."
  chisel       | "Chisel"   | "Drag to cut stone away. It goes down the drain."
}
