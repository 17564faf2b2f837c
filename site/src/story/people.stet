// Who comes to the stall for each household.
import ../rules/households { Household }

pub type Headwear = bare | braids | shawl | hijab | headscarf | cap | straw_hat

// `hue` is the household's color, wherever it appears on the page.
pub data Person { name: Text, district: Text, born: Int, hue: Int, headwear: Headwear }

fn person(name: Str, district: Str, born: Int, hue: Int, headwear: Headwear) -> Person {
  Person { name, district, born, hue, headwear }
}

pub table of(household: Household) -> Person {
  :almaz  => person("Almaz", "Kirkos", 1972, 8, :headscarf)
  :dawit  => person("Dawit", "Teklehaimanot", 1988, 200, :bare)
  :zemzem => person("Zemzem", "Merkato", 1960, 285, :hijab)
  :bekele => person("Bekele", "Piassa", 1946, 230, :bare)
  :tolosa => person("Tolosa", "Akaki", 1962, 100, :straw_hat)
  :hirut  => person("Hirut", "Kolfe", 1979, 168, :braids)
  :semhar => person("Semhar", "Kazanchis", 1968, 330, :braids)
  :gizaw  => person("Gizaw", "Shiro Meda", 1961, 30, :cap)
  :tsehay => person("Tsehay", "Lideta", 1942, 52, :shawl)
}
