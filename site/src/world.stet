// The page's one sea, and what the viewer can do to it.
import ./rules/population { Census }
import ./sea/sea { Sea }

// The GPU keeps nothing from frame to frame, so the sea survives losing it.
pub var sea = Sea(1, 1.6)

pub live census: Census = @sea.population.census()

pub fn reshape(aspect: F32) { @sea.reshape(aspect) }

pub fn step() { @sea.step() }
