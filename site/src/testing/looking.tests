// Telling what's in a picture by its colors.
import shading { Vec2, direction }

pub data Color { r: Int, g: Int, b: Int }

pub fn Color.is_water(self) -> Bool { @r < 50 and @b > @r + 30 }

pub fn Color.is_gold(self) -> Bool { @r > 150 and @g > 120 and @r > @b + 25 }

pub fn Color.is_orange(self) -> Bool { @r > 240 and 100 < @g < 130 and @b < 50 }

pub fn Color.is_violet(self) -> Bool { @r > 70 and @b > @g + 40 }

pub fn Color.is_white(self) -> Bool { @r > 190 and @g > 190 and @b > 190 }

pub fn Color.is_green(self) -> Bool { @g > 170 and @g > @r + 60 and @g > @b }

// Rough pumice is warm, and glass is dark gray. Neither is as blue as the water.
pub fn Color.is_stone(self) -> Bool { 15 < @r < 190 and @b < @r + 25 }

// Where to look at a shell, measured from its center. These span more than one plate of the sunlit
// side, since the seams between plates are dark.
pub fn spokes(length: F32) -> List<Vec2> {
  [33, 37, 41, 45].map(angle => direction(F32(angle) / 10) * length)
}
