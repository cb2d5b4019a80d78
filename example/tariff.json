{
  "tray": {"letters": 6, "weight": 150},
  "page_weight": 4.5,
  "weight_steps": [28, 56, 99],
  "levels": [
    {"name": "5-digit", "minimum": 4, "prices": [0.593, 0.873, 1.153]},
    {"name": "3-digit", "minimum": 4, "prices": [0.641, 0.921, 1.201]},
    {"name": "full-rate", "minimum": 1, "prices": [0.78, 1.07, 1.36]}
  ],
  "areas": [
    {"name": "mixed", "level": "full-rate", "codes": ["?????"]},
    {"name": "200", "level": "3-digit", "parent": "mixed", "codes": ["200??"]},
    {"name": "20001", "level": "5-digit", "parent": "200", "codes": ["20001"]},
    {"name": "20002", "level": "5-digit", "parent": "200", "codes": ["20002"]},
    {"name": "222", "level": "3-digit", "parent": "mixed", "codes": ["222??"]},
    {"name": "22201", "level": "5-digit", "parent": "222", "codes": ["22201"]}
  ]
}
