{
  "coast": {
    "points": [
      "Swedish border", "Jomfruland", "Lyngør", "Lindesnes", "Åna-Sira", "Obrestad", "Karmøy",
      "Slåtterøy", "Fedje", "Bulandet", "Stad", "Ona", "Frøya", "Halten", "Rørvik", "Sandnessjøen",
      "Bodø", "Røst", "Melbu", "Andenes", "Hekkingen", "Torsvåg", "Loppa", "Fruholmen", "Nordkapp",
      "Slettnes", "Vardø", "Russian border"
    ]
  },
  "warnings": [
    { "name": "gale", "at": { "wind": 15 } },
    { "name": "storm", "at": { "wind": 25 } },
    { "name": "high seas", "at": { "waves": 7 } },
    { "name": "dense fog", "at": { "visibility": 200 } }
  ],
  "merge_within": { "direction": 30, "speed": 3, "waves": 0.5 },
  "amend_at": {
    "direction": 45,
    "direction_from_speed": 6,
    "speed": 5,
    "waves": 1.5,
    "visibility_steps": [1000, 4000]
  }
}
