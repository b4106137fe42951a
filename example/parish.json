{
  "grazing_percent": 75,
  "dry_year_percent": 20,
  "wall_life_years": 40,
  "workdays_for": { "wall_metre": 0.8, "planting": 0.2, "watering": 0.75 },
  "offers": [
    {
      "from_year": 1, "to_year": 10, "workdays": 180,
      "seedlings": { "Weira": 12, "Tid": 12, "Zigba": 6, "Tikur Inchet": 6, "Wanza": 6 }
    },
    {
      "from_year": 11, "to_year": 70, "workdays": 50,
      "seedlings": { "Weira": 5, "Tid": 5, "Zigba": 2, "Tikur Inchet": 2, "Wanza": 2 }
    },
    { "from_year": 71, "to_year": 100, "workdays": 30 }
  ],
  "plans": [
    { "name": "plant", "planting": { "zone": "gaps", "watering_years": 2 } },
    { "name": "wall", "wall": {} },
    { "name": "wall-plant", "wall": {}, "planting": { "zone": "gaps" } },
    { "name": "wall-plant-water", "wall": {}, "planting": { "zone": "gaps", "watering_years": 3 } },
    { "name": "wall-heirs", "wall": {}, "planting": { "zone": "gaps", "heirs_per_old_tree": 3 } },
    {
      "name": "wide-wall",
      "wall": { "setback_m": 15 },
      "planting": { "zone": "edge", "watering_years": 3 }
    }
  ]
}
