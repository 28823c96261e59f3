// The named spots that are pinned on the wide view, each with a zoom that shows it at its best.
import ./point { Point }

pub table Place | label: Str     | x: F64   | y: F64   | span: F64 {
  cloud_base    | "Cloud base"   | 13_300.0 | 2_100.0  | 0.0004
  updraft       | "Rising air"   | 10_300.0 | 5_600.0  | 0.03
  nursery       | "Hail nursery" | 8_700.0  | 7_700.0  | 0.25
  anvil         | "Anvil"        | 16_000.0 | 10_700.0 | 0.016
  downdraft     | "Sinking air"  | 7_200.0  | 2_100.0  | 0.07
}

pub fn Place.at(self) -> Point { Point { x: @x, y: @y } }
