import ./speck { Speck }

import ./storm { Storm }

test "ice comes to be drawn as a flake only as it freezes or grows frost" (
  storm: Storm,
  seed: u16,
) {
  var speck = Speck.born(storm, seed)
  while speck.fate is none {
    before = copy speck.body
    speck.tick()
    ice = appearance_of(speck.body).ice else continue
    if speck.body.form() is :snow | :graupel | :hail { expect ice.form == speck.body.form() }
    if ice.form == :snow and appearance_of(before).ice?.form != :snow {
      expect speck.body.ice.radius > before.ice.radius and ice.surface is :frozen_drop | :frost
    }
  }
}
