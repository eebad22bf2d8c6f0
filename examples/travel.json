{
  "limit": 10000000,
  "teams": [
    {"name": "booking", "allowance": 4000000},
    {"name": "maps", "allowance": 3000000},
    {"name": "social", "allowance": 3000000}
  ],
  "components": [
    {"name": "ui-kit", "size": 1500000},
    {"name": "checkout", "size": 2000000, "needs": ["ui-kit"]},
    {"name": "map-engine", "size": 4200000, "needs": ["ui-kit"]},
    {"name": "reviews", "size": 800000, "needs": ["ui-kit"]},
    {"name": "video-codec", "size": 6000000}
  ],
  "features": [
    {"name": "book-hotel", "team": "booking", "priority": 100, "needs": ["checkout"], "required": true},
    {"name": "city-map", "team": "maps", "priority": 60, "needs": ["map-engine"], "formerly": ["map"]},
    {"name": "read-reviews", "team": "social", "priority": 30, "needs": ["reviews"]},
    {"name": "video-tours", "team": "social", "priority": 40, "needs": ["video-codec", "ui-kit"]}
  ]
}
