{
  "eye_level_lift_percent": 20,
  "shelves": [
    {"name": "Top", "width_mm": 600, "height_mm": 260, "depth_mm": 300, "eye_level": true},
    {"name": "Bottom", "width_mm": 600, "height_mm": 350, "depth_mm": 400}
  ],
  "products": [
    {"name": "Rice", "category": "grocery", "width_mm": 130, "height_mm": 280, "depth_mm": 80,
     "margin": 0.15, "sold_per_day": 2, "restock_days": 7, "staple": true},
    {"name": "Tea", "category": "grocery", "width_mm": 90, "height_mm": 120, "depth_mm": 100,
     "max_stack": 2, "margin": 0.60, "sold_per_day": 2, "restock_days": 7},
    {"name": "Fizz Cola", "category": "drinks", "brand": "Fizz", "width_mm": 70, "height_mm": 230,
     "depth_mm": 70, "margin": 0.30, "sold_per_day": 2, "restock_days": 4},
    {"name": "Water", "category": "drinks", "width_mm": 70, "height_mm": 230, "depth_mm": 70,
     "margin": 0.25, "sold_per_day": 4, "restock_days": 4},
    {"name": "Crunch Crisps", "category": "snacks", "brand": "Crunch", "width_mm": 140,
     "height_mm": 200, "depth_mm": 60, "margin": 0.20, "sold_per_day": 0.5, "restock_days": 7}
  ]
}
