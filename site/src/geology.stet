// The mountain's outline and its beds of stone, as formulas. The rules sample them once for each
// cell and the shaders for each pixel, so stone is as soft as it looks.
import shading { Vec2, abs, floor, fract, mix, modulo, noise, sin, smoothstep, sqrt, vec2 }
import ./grid
import ./mountain { Ground, Softness }

// The beds repeat all the way down: cream chalk, then violet quartzite, then rust sandstone.
pub type Stone = chalk | quartzite | sandstone | bedrock

pub const chalk_thickness = 25
pub const quartzite_thickness = 7
pub const cycle_thickness = 41
const rind_thickness = 4.5

// Below this row, nothing dissolves.
pub const bedrock_row = 203
const plain_row = 198

// Harder ribs divide each bed of chalk into rooms of about this width.
const room_width = 54

// A peak's x and y are those of its top. `grain` picks which part of the noise this mountain uses.
pub data Geology { summit: Vec2, west_peak: Vec2, east_peak: Vec2, tilt: F32, grain: F32 }

pub fn Geology.new(seed: u32) -> Geology {
  chance = List.filled_by(7, k => shading.random(Int(seed) * 7 + k))
  Geology {
    summit: vec2(mix(196, 220, chance[0]), 14),
    west_peak: vec2(mix(108, 124, chance[1]), mix(62, 90, chance[2])),
    east_peak: vec2(mix(292, 308, chance[3]), mix(62, 90, chance[4])),
    tilt: mix(-0.07, 0.07, chance[5]),
    grain: chance[6] * 90,
  }
}

// The y at which the ground begins.
pub fn Geology.skyline(self, x: F32) -> F32 {
  peaks = min(flank(@summit, x), min(flank(@west_peak, x), flank(@east_peak, x)))
  crags = (noise(vec2(x * 0.06, @grain)) - 0.5) * 13 + (noise(vec2(x * 0.23, @grain + 5)) - 0.5) * 3

  // The plain rises away from the mountain, so acid that runs off gathers at its foot.
  plain = plain_row - smoothstep(185, 230, abs(x - grid.width / 2)) * 14
  min(peaks + crags, plain + crags * 0.3)
}

// The direction that leads away from the hillside.
pub fn Geology.outward(self, x: F32) -> Vec2 {
  vec2(@skyline(x + 22) - @skyline(x - 22), -30).normalize_or_zero()
}

// A peak is rounded at the very top, and steepest just below that.
fn flank(peak: Vec2, x: F32) -> F32 {
  away = sqrt((x - peak.x).powi(2) + 100) - 10
  peak.y + away * 1.6 / (1 + away * 0.0011)
}

// How far down through the beds a place is. They arch under the summit, so acid runs outward.
pub fn Geology.depth(self, at: Vec2) -> F32 {
  across = at.x - @summit.x
  arch = sqrt(across * across + 900) * 0.11 + across * @tilt
  folds = (noise(vec2(at.x * 0.016 + @grain, at.y * 0.012)) - 0.5) * 32
  at.y - arch + folds + noise(at * 0.07 + @grain) * 3 + 14
}

// The bedrock rises to the surface at each side, so no cave can reach the edge of the grid.
pub fn bedrock_top(x: F32) -> F32 {
  bedrock_row - smoothstep(178, 206, abs(x - grid.width / 2)) * 40
}

pub fn stone_at(at: Vec2, depth: F32) -> Stone {
  into_cycle = modulo(depth, cycle_thickness)
  if at.y >= bedrock_top(at.x) { return :bedrock }
  if into_cycle < chalk_thickness { return :chalk }
  if into_cycle < chalk_thickness + quartzite_thickness { :quartzite } else { :sandstone }
}

// How pure the chalk is, from 0.0 in a rib to 1.0 in the middle of a room or near the hillside.
pub fn Geology.purity(self, at: Vec2, depth: F32) -> F32 {
  bed = floor(depth / cycle_thickness)
  rooms = at.x / room_width + bed * 0.5 + @grain + sin(at.x * 0.04 + bed * 2.3) * 0.2
  across = abs(fract(rooms + sin(at.y * 0.16 + at.x * 0.05) * 0.03) - 0.5) * 2
  down = modulo(depth, cycle_thickness) / chalk_thickness * 2 - 1
  outcrop = smoothstep(16, 8, at.y - @skyline(at.x))
  max(smoothstep(1.02, 0.6, vec2(across, down * 0.62).length()), outcrop)
}

// Weather has hardened the hillside into a rind, and this is how far inside that a place is. It has
// a gap partway down each bed of chalk, so that a cave breaks out by a neck, like a bottle's. The
// plain has no gaps.
pub fn Geology.into_rind(self, at: Vec2, depth: F32) -> F32 {
  from_gap = abs(modulo(depth, cycle_thickness) - 15) + max(abs(at.x - grid.width / 2) - 170, 0)
  min((from_gap - 3) * 1.5, rind_thickness) - (at.y - @skyline(at.x))
}

fn Geology.softness(self, at: Vec2) -> Softness {
  depth = @depth(at)
  match stone_at(at, depth) {
    :chalk | :sandstone if @into_rind(at, depth) > 0 => 1
    :chalk => u8(mix(12, 150, @purity(at, depth)).to_int_clamped(0, 255))
    :sandstone => 8
    :quartzite => 3
    :bedrock => 0
  }
}

pub fn Geology.ground(self) -> List<Ground> {
  List.filled_by(grid.cell_count, cell => {
    at = grid.center(cell)
    if at.y < @skyline(at.x) { Ground.sky } else { Ground.stone(@softness(at)) }
  })
}
