fn at(second: Int) -> Mark { Mark { second, height: 6000, temperature: -150 } }

fn Ice.summary(self) -> List<(Int, Texture, Int)> {
  @layers.map(layer => (Int(layer.stage), layer.texture, Int(layer.thickness)))
}

fn three_layers() -> Ice {
  var ice = Ice()
  ice.grow(:frozen_drop, 10, at(0))
  ice.grow(:cloudy, 20, at(1))
  ice.grow(:cloudy, 5, at(2))
  ice.grow(:clear, 7, at(3))
  ice
}

test "a spell of one kind of ice is one stage and one layer" {
  ice = three_layers()
  expect ice.summary() == [(0, :frozen_drop, 10), (1, :cloudy, 25), (2, :clear, 7)]
  expect ice.stages[1] == Stage { texture: :cloudy, from: at(1), to: at(2), grown: 25 }
}

test "melting takes the outer layers, and their stages stay on record" {
  var ice = three_layers()
  ice.melt(9)
  expect ice.summary() == [(0, :frozen_drop, 10), (1, :cloudy, 23)]
  expect ice.stages.map(stage => stage.has_melted_away()) == [false, false, true]
}

test "growing again after a thaw is a new stage, even with the same kind of ice" {
  var ice = three_layers()
  ice.melt(9)
  ice.grow(:cloudy, 4, at(9))
  expect ice.summary() == [(0, :frozen_drop, 10), (1, :cloudy, 23), (3, :cloudy, 4)]
}

type Event = grow(Texture, u8) | melt(u8)

test "the layers are the same as a pile of single grains" (events: List<Event>) {
  var ice = Ice(), grains = List<Texture>()
  for event in events {
    match event {
      :grow(texture, extra) => {
        ice.grow(texture, Int(extra) + 1, at(0))
        grains.grow_by(Int(extra) + 1, texture)
      }
      :melt(depth) => {
        ice.melt(Int(depth))
        grains.truncate(max(0, grains.size - depth))
      }
    }
  }

  expect ice.layers.flat_map(layer => List.filled(layer.thickness, layer.texture)) == grains
}
