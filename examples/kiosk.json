{
  "eye_level_lift_percent": 20,
  "shelves": [
    {"name": "Top", "width_mm": 600, "height_mm": 260, "depth_mm": 300, "eye_level": true},
    {"name": "Bottom", "width_mm": 600, "height_mm": 350, "depth_mm": 400}
  ],
  "products": [
    {"name": "Rice", "category": "grocery", "width_mm": 130, "height_mm": 280, "depth_mm": 80,
     "margin": 0.15, "sold_per_day": 2, "restock_days": 7, "staple": true},
    {"name": "Tea", "category": "grocery", "width_mm": 90, "height_mm": 120, "depth_mm": 100,
     "max_stack": 2, "margin": 0.60, "sold_per_day": 2, "restock_days": 7},
    {"name": "Fizz Cola", "category": "drinks", "brand": "Fizz", "width_mm": 70, "height_mm": 230,
     "depth_mm": 70, "margin": 0.30, "sold_per_day": 2, "restock_days": 4},
    {"name": "Water", "category": "drinks", "width_mm": 70, "height_mm": 230, "depth_mm": 70,
     "margin": 0.25, "sold_per_day": 4, "restock_days": 4},
    {"name": "Crunch Crisps", "category": "snacks", "brand": "Crunch", "width_mm": 140,
     "height_mm": 200, "depth_mm": 60, "margin": 0.20, "sold_per_day": 0.5, "restock_days": 7}
  ],
  "deals": [
    {"name": "Summer cola", "distributor": "Fizz Ltd", "payment": 3.50, "every_days": 7,
     "conditions": [
       {"type": "eye_level", "goods": {"brand": "Fizz"}, "facings": 3},
       {"type": "share", "goods": {"brand": "Fizz"}, "category": "drinks", "percent": 50}]},
    {"name": "Crisp corner", "distributor": "Snack Co", "payment": 12,
     "conditions": [{"type": "block", "goods": {"product": "Crunch Crisps"}, "facings": 2}]},
    {"name": "Party wall", "distributor": "Snack Co", "payment": 200,
     "conditions": [
       {"type": "block", "goods": {"brand": "Fizz"}, "facings": 8, "eye_level": true},
       {"type": "block", "goods": {"brand": "Crunch"}, "facings": 2}]}
  ]
}
