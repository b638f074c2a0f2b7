// What the visitor holds, whether by the pointer or the keys: a tool, and the lamp.
import shading { Vec2 }
import ./tools { Tool }
import ./world { World }

pub var tool = Tool.leak

// Where they last pointed, which is where the lamp heads for.
pub var aim: Vec2? = none

var lamp_drawn_at = Vec2.zero()

pub fn pick_up(wanted: Tool) { @tool = wanted }

pub fn aim_at(place: Vec2) { @aim = place }

// Someone who hasn't pointed anywhere takes up the lamp where it has strolled to.
pub fn lamp_place() -> Vec2 { @aim else @lamp_drawn_at }

pub fn copy_lamp_place(world: World) { @lamp_drawn_at = world.lamp.place }
