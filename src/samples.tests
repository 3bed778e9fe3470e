// Shelves, products and deals for tests. Unless a test says otherwise, a facing is 100 mm wide and
// holds one pack, and the shelves are restocked daily, so each facing sells 30 packs in 30 days.
import ./deal { Condition, Deal, Goods, Payment, Percent }
import ./layout { Run }
import ./shop { Count, Margin, Millimeters, Name, Product, Rate, Shelf }

pub fn shelf(name: Name, width_mm: Millimeters) -> Shelf {
  Shelf { name, width_mm, height_mm: 200, depth_mm: 100 }
}

pub fn eye_shelf(name: Name, width_mm: Millimeters) -> Shelf {
  Shelf { ..shelf(name, width_mm), eye_level: true }
}

// A facing holds four packs here.
pub fn deep_shelf(name: Name, width_mm: Millimeters) -> Shelf {
  Shelf { ..shelf(name, width_mm), depth_mm: 400 }
}

pub fn product(name: Name, margin: Margin, sold_per_day: Rate) -> Product {
  Product {
    name,
    category: "food",
    width_mm: 100,
    height_mm: 100,
    depth_mm: 100,
    margin,
    sold_per_day,
    restock_days: 1,
  }
}

// A product of any category, which is as tall as the shelves and is restocked every 10 days.
pub fn pack(name: Name, category: Name, margin: Margin, sold_per_day: Rate) -> Product {
  Product { ..product(name, margin, sold_per_day), category, height_mm: 200, restock_days: 10 }
}

// The same goods in a pack of this width, restocked every 7 days.
pub fn weekly(width_mm: Millimeters, take goods: Product) -> Product {
  Product { ..goods, width_mm, restock_days: 7 }
}

pub fn staple(name: Name, minimum_packs: Count) -> Product {
  Product { ..product(name, 0, 1), staple: true, minimum_packs }
}

pub fn run(product: Size, facings: Count) -> Run { Run { product, facings, high: 1, deep: 1 } }

pub fn branded(brand: Name, take goods: Product) -> Product { Product { ..goods, brand } }

pub fn offer(name: Name, payment: Payment, conditions: [Condition]) -> Deal {
  Deal { name, distributor: "Acme", payment, conditions: copy conditions }
}

pub fn signed(take offered: Deal) -> Deal { Deal { ..offered, signed: true } }

pub fn eye_level(brand: Name, facings: Count) -> Condition {
  :eye_level(deal.EyeLevel { goods: Goods { brand }, facings })
}

pub fn block(brand: Name, facings: Count, at_eye_level: Bool = false) -> Condition {
  :block(deal.Block { goods: Goods { brand }, facings, eye_level: at_eye_level })
}

pub fn block_of(product: Name, facings: Count) -> Condition {
  :block(deal.Block { goods: Goods { product }, facings })
}

pub fn share(brand: Name, percent: Percent, category: Name = "food") -> Condition {
  :share(deal.Share { goods: Goods { brand }, category, percent })
}
