// Everything that changes as a visitor watches.
import ./cave { Cave }
import ./chambers { Chamber }

pub type World { pub readonly cave: Cave }

pub fn World.new() -> World { World { cave: Chamber.great_hall.build(1) } }

// The page calls this 60 times for each second that passes.
pub fn World.step(edit self) { @cave.tick() }
