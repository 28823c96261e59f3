// The rings that are drawn when a hailstone is cut open.
import ./ice { Ice, Texture }

// The radii are in nanometers. `stage` is the position of its stage in the stone's record.
pub data Ring { stage: Size, texture: Texture, inner: Int, outer: Int }

// A layer may be a thousandth of the stone, so any that's thinner than this share of its radius is
// widened. Otherwise some couldn't be seen.
const thinnest_share = 32

pub fn rings(ice: Ice) -> List<Ring> {
  // There's a ring for each layer, in order, and they fill the stone with no gaps or overlaps.
  claim result.size == ice.layers.size
  claim every at, ring in result {
    ring.stage == ice.layers[at].stage
      and ring.texture == ice.layers[at].texture
      and ring.outer - ring.inner == max(ice.layers[at].thickness, ice.radius / 32)
      and ring.inner == if at == 0 { 0 } else { result[at - 1].outer }
  }

  // So a stage has a ring just if it hasn't melted away, and that ring shows its kind of ice.
  claim every at, stage in ice.stages {
    (stage.melted < stage.grown)
      == any ring in result { ring.stage == at and ring.texture == stage.texture }
  }

  var found = List<Ring>()
  for layer in ice.layers {
    inner = found.last()?.outer else 0
    outer = inner + max(layer.thickness, ice.radius / thinnest_share)
    found.push(Ring { stage: layer.stage, texture: layer.texture, inner, outer })
  }

  found
}

// The ring that's this share of the way from the center to the surface.
pub fn ring_at(all: [Ring], share: F64) -> Ring? {
  radius = share * F64(try all.last()?.outer)
  all.first_where(ring => radius < F64(ring.outer))
}

test "a thin layer is widened, and one that melted has no ring" {
  now = ice.Mark { second: 0, height: 0, temperature: 0 }
  var stone = Ice()
  stone.grow(:frozen_drop, 10, now)
  stone.grow(:frost, 5, now)
  stone.melt(5)
  stone.grow(:clear, 630, now)
  expect rings(stone) == [
    Ring { stage: 0, texture: :frozen_drop, inner: 0, outer: 20 },
    Ring { stage: 2, texture: :clear, inner: 20, outer: 650 },
  ]
  expect [0.02, 0.04, 1.01].map(share => ring_at(rings(stone), share)?.stage) == [0, 2, none]
}
