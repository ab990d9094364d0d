{
  "base": {"hears": {"school": 100, "clinic": 100, "library": 100}},
  "shelters": [
    {"name": "school", "needs": "water for 120", "battery": 90,
     "hears": {"base": 100, "mill": 100}},
    {"name": "mill", "needs": "diesel", "battery": 75,
     "hears": {"school": 100, "farm": 80, "library": 100}},
    {"name": "farm", "needs": "tarpaulins", "battery": 60,
     "hears": {"mill": 80}},
    {"name": "clinic", "needs": "insulin, ice", "battery": 85, "old_answer": "nothing yet",
     "hears": {"base": 100, "chapel": 100}},
    {"name": "chapel", "needs": "40 blankets", "battery": 70,
     "hears": {"clinic": 100, "harbor": 100, "lookout": 100}},
    {"name": "harbor", "needs": "a pump", "battery": 55,
     "hears": {"chapel": 100, "ferry": 100}},
    {"name": "lookout", "needs": "nothing", "battery": 45,
     "hears": {"base": 100}},
    {"name": "library", "needs": "baby formula", "battery": 12,
     "hears": {"base": 100, "mill": 100, "quarry": 100}},
    {"name": "quarry", "needs": "a stretcher", "battery": 80,
     "hears": {"library": 100}},
    {"name": "ferry", "needs": "rope", "battery": 65, "fails_at": 40,
     "hears": {"harbor": 100}},
    {"name": "island", "needs": "a boat", "battery": 95,
     "hears": {"harbor": 100}}
  ]
}
