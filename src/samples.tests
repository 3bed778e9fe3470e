// Shelves and products for tests. Unless a test says otherwise, a facing is 100 mm wide and holds
// one pack, and the shelves are restocked daily, so each facing sells 30 packs in 30 days.
import ./layout { Run }
import ./shop { Count, Margin, Millimeters, Name, Product, Rate, Shelf }

pub fn shelf(name: Name, width_mm: Millimeters) -> Shelf {
  Shelf { name, width_mm, height_mm: 200, depth_mm: 100 }
}

pub fn eye_shelf(name: Name, width_mm: Millimeters) -> Shelf {
  Shelf { ..shelf(name, width_mm), eye_level: true }
}

pub fn product(name: Name, margin: Margin, sold_per_day: Rate) -> Product {
  Product {
    name,
    category: "food",
    width_mm: 100,
    height_mm: 100,
    depth_mm: 100,
    margin,
    sold_per_day,
    restock_days: 1,
  }
}

pub fn staple(name: Name, minimum_packs: Count) -> Product {
  Product { ..product(name, 0, 1), staple: true, minimum_packs }
}

pub fn run(product: Size, facings: Count) -> Run { Run { product, facings, high: 1, deep: 1 } }
