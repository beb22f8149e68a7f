// Marks the rock for tuning: white around the picked cave, and blue where it's kept for a target.
import gpu
import graphics { RenderPass, Texture }
import shading { Quad, Rgb, Vec2, srgb, white }
import ./caves { CaveId }
import ./cutaway { rock_cover }
import ./geology { Geology }
import ./grid { Cell }
import ./mountain { Mountain }
import ./scene { Scene }

const kept_blue = srgb(0x1e8cff)

// White alone would be lost on the chalk.
const edging = srgb(0x171029)

// A disc of color, which shows only on rock. Later ones cover earlier ones.
data Dab { at: Vec2, radius: F32, color: Rgb }

pub fn draw(
  edit pass: RenderPass,
  scene: Scene,
  rocks: Geology,
  solidity: Texture,
  land: Mountain,
  picked: CaveId?,
) {
  dabs = dabs_for(land, picked)
  if dabs.is_empty() { return }
  pass.draw_quads(
    gpu.Buffer.of(dabs),
    :alpha,
    dab => Quad.square(dab.at, dab.radius + 1),
    (pixel, dab) => {
      at = pixel.position_2d()
      in_rock = scene.coverage(at.y - rocks.skyline(at.x)) * rock_cover(scene, solidity, at)
      dab.color.with_alpha(scene.coverage(dab.radius - (at - dab.at).length()) * in_rock)
    },
  )
}

fn dabs_for(land: Mountain, picked: CaveId?) -> List<Dab> {
  if picked is none and land.targets.is_empty() { return [] }
  var outline = List<Cell>(), kept = List<Cell>()
  for cell, owner in land.caves.owners {
    if owner == caves.unowned { continue }
    for wall in grid.neighbors(cell) {
      if land.is_air(wall) { continue }
      if picked == owner { outline.push(wall) }
      if land.is_kept(wall) { kept.push(wall) }
    }
  }

  dab_each(outline, 3.4, edging) + dab_each(outline, 2.6, white) + dab_each(kept, 1.7, kept_blue)
}

fn dab_each(cells: [Cell], radius: F32, color: Rgb) -> List<Dab> {
  cells.map(cell => Dab { at: grid.center(cell), radius, color })
}
