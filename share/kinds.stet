// What a storefront is. An exit or a toilet counts as one, since visitors see it and walk to it.
pub table Kind | label: Str | plural: Str {
  food         | "Food"     | "Food"
  shop         | "Shop"     | "Shops"
  service      | "Service"  | "Services"
  toilets      | "Toilets"  | "Toilets"
  station      | "Station"  | "Stations"
  exit         | "Exit"     | "Exits"
}

// Whether a visitor can leave the mall by it.
pub fn Kind.leads_out(self) -> Bool { self is :exit | :station }
