// All that's needed to draw a speck. It's drawn from this whether or not it's being followed.
import ./body { Body, Form }
import ./ice { Texture }

// `form` is the shape of the ice, and `share` is how much of the speck's radius it is. The rest is
// meltwater.
pub data VisibleIce { form: Form, surface: Texture, share: F64 }

// The radius is in millimeters.
pub data Appearance { form: Form, radius: F64, ice: VisibleIce? }

pub fn appearance_of(body: Body) -> Appearance {
  radius = body.radius()
  ice = body.ice.layers.last().map(outer => {
    share = F64(body.ice.radius) / 1e6 / radius
    VisibleIce { form: body.ice_form(), surface: outer.texture, share }
  })

  Appearance { form: body.form(), radius, ice }
}
