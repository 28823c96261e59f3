// The colors that give each season its look.
import ../rules/storm { Season }
import ./color { Color, rgb }

// `sky` runs from the horizon up. `light` is mixed into the cloud and its mist by `tint`, from 0 to
// 1.
pub data Palette {
  sky: List<Color>,
  hills: Color,
  ground: Color,
  trees: Color,
  grass: Color,
  light: Color,
  tint: F64,
}

// A warm evening.
const summer = Palette {
  sky: [
    rgb(240.0, 170.0, 116.0),
    rgb(176.0, 132.0, 128.0),
    rgb(72.0, 92.0, 138.0),
    rgb(28.0, 52.0, 100.0),
    rgb(9.0, 17.0, 42.0),
  ],
  hills: rgb(44.0, 52.0, 76.0),
  ground: rgb(20.0, 34.0, 34.0),
  trees: rgb(20.0, 34.0, 34.0),
  grass: rgb(20.0, 34.0, 34.0) * 1.8,
  light: rgb(0.0, 0.0, 0.0),
  tint: 0.0,
}

// A fresh morning, over green fields.
const spring = Palette {
  sky: [
    rgb(222.0, 222.0, 160.0),
    rgb(128.0, 168.0, 152.0),
    rgb(54.0, 110.0, 134.0),
    rgb(22.0, 66.0, 104.0),
    rgb(8.0, 24.0, 48.0),
  ],
  hills: rgb(48.0, 92.0, 76.0),
  ground: rgb(38.0, 78.0, 42.0),
  trees: rgb(26.0, 60.0, 40.0),
  grass: rgb(62.0, 116.0, 58.0),
  light: rgb(176.0, 200.0, 196.0),
  tint: 0.6,
}

// A steely dusk, over snow. It's dim enough for white specks and the freezing level to show.
const winter = Palette {
  sky: [
    rgb(118.0, 142.0, 176.0),
    rgb(84.0, 108.0, 146.0),
    rgb(56.0, 76.0, 114.0),
    rgb(30.0, 44.0, 78.0),
    rgb(11.0, 17.0, 36.0),
  ],
  hills: rgb(190.0, 208.0, 232.0),
  ground: rgb(138.0, 162.0, 200.0),
  trees: rgb(52.0, 72.0, 92.0),
  grass: rgb(92.0, 108.0, 134.0),
  light: rgb(150.0, 178.0, 216.0),
  tint: 0.9,
}

pub table palette_of(season: Season) -> Palette {
  :winter => winter
  :spring => spring
  :summer => summer
}
