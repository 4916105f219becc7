// A candidate keeps one hue wherever it's drawn. Steps of the golden angle keep neighbors apart.
pub fn hue(id: Int) -> Int { (id * 137 + 298) % 360 }
