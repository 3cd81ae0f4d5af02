[
  {
    "species": "pine", "name": "butt log",
    "lengths_cm": [430, 490, 550], "overlength_cm": 4, "max_diameter_mm": 600,
    "prices": [
      {"top_mm": 240, "eur_per_m3": [ 98, 104, 106]},
      {"top_mm": 280, "eur_per_m3": [106, 112, 115]}
    ]
  },
  {
    "species": "pine", "name": "sawlog",
    "lengths_cm": [370, 400, 430, 460, 490, 520, 550], "overlength_cm": 4, "max_diameter_mm": 600,
    "max_defect_cm": {"crook": 20, "dry branches": 250},
    "prices": [
      {"top_mm": 150, "eur_per_m3": [ 0, 64, 70, 70, 73, 72, 72]},
      {"top_mm": 180, "eur_per_m3": [66, 70, 76, 77, 80, 79, 79]},
      {"top_mm": 220, "eur_per_m3": [70, 74, 80, 81, 84, 84, 83]}
    ]
  },
  {
    "species": "pine", "name": "small log",
    "lengths_cm": [310, 370, 430], "overlength_cm": 4, "max_diameter_mm": 220,
    "max_defect_cm": {"dry branches": 250},
    "prices": [{"top_mm": 115, "eur_per_m3": [42, 44, 46]}]
  },
  {
    "species": "pine", "name": "pulpwood",
    "lengths_cm": [270], "overlength_cm": 290, "max_diameter_mm": 600,
    "max_defect_cm": {"crook": 560, "dry branches": 560, "rot": 150},
    "prices": [{"top_mm": 60, "eur_per_m3": [30]}]
  },
  {
    "species": "spruce", "name": "sawlog",
    "lengths_cm": [370, 400, 430, 460, 490, 520, 550], "overlength_cm": 4, "max_diameter_mm": 600,
    "max_defect_cm": {"crook": 20, "dry branches": 550},
    "prices": [
      {"top_mm": 160, "eur_per_m3": [ 0, 68, 74, 74, 77, 77, 76]},
      {"top_mm": 200, "eur_per_m3": [70, 74, 80, 81, 84, 84, 83]},
      {"top_mm": 240, "eur_per_m3": [72, 76, 82, 83, 86, 87, 86]}
    ]
  },
  {
    "species": "spruce", "name": "pulpwood",
    "lengths_cm": [270], "overlength_cm": 290, "max_diameter_mm": 600,
    "max_defect_cm": {"crook": 560, "dry branches": 560},
    "prices": [{"top_mm": 70, "eur_per_m3": [32]}]
  },
  {
    "species": "spruce", "name": "energy wood",
    "lengths_cm": [200], "overlength_cm": 100,
    "max_defect_cm": {"crook": 300, "dry branches": 300, "rot": 300},
    "prices": [{"top_mm": 50, "eur_per_m3": [18]}]
  },
  {
    "species": "birch", "name": "veneer log",
    "lengths_cm": [310, 340, 470, 500, 530], "overlength_cm": 4, "max_diameter_mm": 650,
    "max_defect_cm": {"crook": 40},
    "prices": [
      {"top_mm": 180, "eur_per_m3": [60, 60, 66, 67, 67]},
      {"top_mm": 240, "eur_per_m3": [66, 66, 72, 74, 74]}
    ]
  },
  {
    "species": "birch", "name": "pulpwood",
    "lengths_cm": [270], "overlength_cm": 290,
    "max_defect_cm": {"crook": 560, "dry branches": 560, "rot": 150},
    "prices": [{"top_mm": 60, "eur_per_m3": [31]}]
  }
]
