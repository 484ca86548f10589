{
  "qualities": [
    {"name": "360p", "kbps": 800},
    {"name": "720p", "kbps": 2500},
    {"name": "1080p", "kbps": 5000},
    {"name": "4k", "kbps": 15000}
  ],
  "plans": [
    {"name": "basic", "weight": 1, "target": "720p"},
    {"name": "premium", "weight": 3, "target": "720p"}
  ],
  "links": [
    {"name": "core", "capacity_kbps": 100000000},
    {"name": "city", "capacity_kbps": 120000000},
    {"name": "island", "capacity_kbps": 2000000}
  ],
  "groups": [
    {"name": "city-tv", "viewers": 8000, "links": ["core", "city"], "plan": "premium"},
    {"name": "city-web", "viewers": 12000, "links": ["core", "city"], "plan": "basic"},
    {"name": "city-phones", "viewers": 5000, "links": ["core", "city"], "plan": "premium",
     "device_limit": "720p"},
    {"name": "island", "viewers": 3000, "links": ["core", "island"], "plan": "basic"}
  ]
}
