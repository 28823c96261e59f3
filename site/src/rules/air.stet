// What a speck can feel of the air around it. These are whole numbers, so that the rules that
// depend on them have exact edges.
pub data Air {
  temperature: Int where -1000 <= it <= 600,  // In tenths of a degree Celsius.
  humidity: Int where 0 <= it <= 100,  // In percent.
  water: Int where 0 <= it <= 10_000,  // Liquid cloud droplets, in milligrams per cubic meter.
}

pub fn Air.is_saturated(self) -> Bool { @humidity == 100 }

pub fn Air.celsius(self) -> F64 { F64(@temperature) / 10.0 }

pub fn Air.grams_of_water(self) -> F64 { F64(@water) / 1000.0 }
