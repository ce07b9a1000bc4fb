// The weather at a station. Temperatures are in degrees Fahrenheit.

pub type Fahrenheit = Int where -80 <= it <= 140

// The usual mean temperature of each month, from January on.
pub type Normals = List<Fahrenheit> where it.size == 12, "needs a temperature for each month"
