// What a speck counts as: a drop, snow, graupel or hail.
//
// Ice that's no larger than its own meltwater counts as a drop. Other ice is snow if it's a flake,
// and otherwise graupel or hail, by its size. The layers alone can't tell a flake, since melting
// graupel may bare old frost. So a Body remembers whether it's one, and `is_flake_after` decides.
part of body

pub type Form = droplet | raindrop | snow | graupel | hail

// These are radii, in nanometers. They follow the weather services, for which rain is half a
// millimeter across or more, and hail is 5 mm.
const smallest_raindrop = 250_000
const smallest_hail = 2_500_000

pub fn Body.form(self) -> Form {
  spec is_ice = @ice.radius > @water
  spec is_solid = is_ice and not @is_flake
  claim (result == :hail) == (is_solid and 2 * @ice.radius >= 5_000_000)
  claim (result == :graupel) == (is_solid and 2 * @ice.radius < 5_000_000)
  claim (result == :snow) == (is_ice and not is_solid)
  claim (result == :raindrop) == (not is_ice and 2 * @water >= 500_000)

  if @counts_as_drop() {
    return if @water < smallest_raindrop { :droplet } else { :raindrop }
  }

  if @is_flake { return :snow }
  if @ice.radius < smallest_hail { :graupel } else { :hail }
}

// The shape in which its ice is drawn. The last of the ice inside a drop is still drawn as ice.
pub fn Body.ice_form(self) -> Form {
  claim (result == :snow) == @is_flake
  claim if @ice.radius > @water { result == @form() }

  if not @counts_as_drop() { return @form() }
  if @is_flake { :snow } else { :graupel }
}

fn Body.counts_as_drop(self) -> Bool { @water >= @ice.radius }

fn Body.is_snow(self) -> Bool { @is_flake and not @counts_as_drop() }

// Whether its ice is a flake, now that this change has been made to it.
fn Body.is_flake_after(self, change: Change, was_snow: Bool) -> Bool {
  if @counts_as_drop() { return @is_flake and @shows_frost() }

  // Only freezing or growing frost can turn a speck into snow, so nothing melts into it.
  may_be_snow = was_snow or change is :freezing | :icing(:frost)
  may_be_snow and @is_frosty()
}

// Snow is over three fifths frost. But a drop that has refrozen around its frost is solid, and its
// coat is over a quarter as deep.
fn Body.is_frosty(self) -> Bool {
  claim if @ice.radius > @water { result == measures_as_snow(self) }

  frost = @frost_depth()
  5 * frost > 3 * @ice.radius and frost >= 4 * @refrozen_depth()
}

// What's left of a flake inside a drop isn't snow, but is drawn as a flake while its frost shows.
fn Body.shows_frost(self) -> Bool { @ice.layers.last()?.texture == :frost }

// How much of its radius is a crystal: the frost, and any tiny droplet that the frost began on.
fn Body.frost_depth(self) -> Int {
  claim 0 <= result <= @ice.radius

  @ice.layers.sum(layer => {
    is_seed = layer.texture == :frozen_drop and layer.thickness < smallest_collector
    if layer.texture == :frost or is_seed { layer.thickness } else { 0 }
  })
}

fn Body.refrozen_depth(self) -> Int {
  claim result >= 0

  @ice.layers.sum(layer => if layer.texture == :refrozen { layer.thickness } else { 0 })
}
