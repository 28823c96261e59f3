// The ice of one speck: the layers that it has now, and the record of the stages that made them.
import ./rates { tick_seconds }

pub type Nanometers = Int where it >= 0
pub type Thickness = Int where it > 0

pub type Texture = frozen_drop | frost | cloudy | clear | refrozen

// Whether it makes a wet-looking skin on a hailstone.
pub fn Texture.is_glaze(self) -> Bool { self is :clear | :refrozen }

// When and where something happened to a speck. The temperature is in tenths of a degree Celsius.
pub data Mark { second: Int, height: Int, temperature: Int }

// An unbroken spell of growing one kind of ice. It stays on record even after that ice has melted.
pub data Stage {
  texture: Texture,
  from: Mark,
  to: Mark,
  grown: Thickness,
  melted: Nanometers = 0,
  // Whether the stage before grew the same ice, and only a pause came between them.
  is_resumed: Bool = false,
}

// `stage` is the position in the record of the stage that laid this layer down.
pub data Layer { stage: Size, texture: Texture, thickness: Thickness }

pub fn Stage.has_melted_away(self) -> Bool { @melted == @grown }

// Layers run from the center outward, and stages from the earliest on.
pub type Ice {
  pub readonly stages: List<Stage> = [],
  pub readonly layers: List<Layer> = [],
  pub readonly radius: Nanometers = 0,
}
  claim @radius == @layers.sum(layer => layer.thickness)
  claim (@radius == 0) == @layers.is_empty()
  // Each layer is just what's left of one stage.
  claim every layer in @layers {
    layer.stage < @stages.size
      and layer.texture == @stages[layer.stage].texture
      and layer.thickness == @stages[layer.stage].grown - @stages[layer.stage].melted
  }
  // The layers are in the order of their stages, and no stage has two.
  claim every outer in 0..@layers.size {
    every inner in 0..outer { @layers[inner].stage < @layers[outer].stage }
  }
  // The only stages without a layer are those that have melted away.
  claim every at in 0..@stages.size {
    @stages[at].melted == @stages[at].grown or any layer in @layers { layer.stage == at }
  }

pub fn Ice.new() -> Ice {
  claim result.stages.is_empty() and result.layers.is_empty()

  Ice {}
}

// Adds ice to the outside. That carries on the latest stage, unless the kind of ice has changed,
// the speck has been melting, or a tick has gone by in which nothing grew.
pub fn Ice.grow(edit self, texture: Texture, thickness: Thickness, now: Mark) {
  spec last = old @stages.size - 1
  spec previous = old @stages[last]
  spec is_same_ice = last >= 0 and previous.texture == texture and previous.melted == 0
  claim @radius == old @radius + thickness
  claim @layers.last()?.texture == texture
  claim if is_same_ice and now.second <= previous.to.second + tick_seconds {
    longer = Stage { ..previous, to: now, grown: previous.grown + thickness }
    @stages == old @stages[..last] + [longer]
  } else {
    next = Stage { texture, from: now, to: now, grown: thickness, is_resumed: is_same_ice }
    @stages == old @stages + [next]
  }

  @radius += thickness
  latest = @stages.size - 1
  is_alike = latest >= 0 and @stages[latest].texture == texture and @stages[latest].melted == 0
  if is_alike and now.second <= @stages[latest].to.second + tick_seconds {
    @stages[latest].to = now
    @stages[latest].grown += thickness
    @layers[@layers.size - 1].thickness += thickness
  } else {
    @layers.push(Layer { stage: @stages.size, texture, thickness })
    @stages.push(Stage { texture, from: now, to: now, grown: thickness, is_resumed: is_alike })
  }
}

// Takes this depth of ice off the outside, or all of it if there's less.
pub fn Ice.melt(edit self, depth: Nanometers) {
  claim @radius == max(0, old @radius - depth)

  // Only the outside melts: every layer under the new surface is as it was.
  claim @layers.size <= old @layers.size
  claim every at in 0..@layers.size - 1 { @layers[at] == old @layers[at] }

  // The record loses nothing, and only notes what melted.
  claim @stages.size == old @stages.size
  claim every at in 0..@stages.size {
    @stages[at] == Stage { ..old @stages[at], melted: @stages[at].melted }
      and @stages[at].melted >= old @stages[at].melted
  }

  // Any thaw ends the latest stage.
  claim if @radius < old @radius { @stages[@stages.size - 1].melted > 0 }

  var left: Int = depth
  while left > 0 and not @layers.is_empty() { left -= @melt_outer_layer(left) }
}

// Returns how much melted, which is no more than that one layer.
fn Ice.melt_outer_layer(edit self, depth: Thickness) -> Int {
  require not @layers.is_empty()

  outer = @layers.size - 1
  lost = min(depth, @layers[outer].thickness)
  @stages[@layers[outer].stage].melted += lost
  @radius -= lost
  if lost == @layers[outer].thickness {
    @layers.truncate(outer)
  } else {
    @layers[outer].thickness -= lost
  }

  lost
}
