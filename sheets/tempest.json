{
  "departments": {
    "lights": {"house": "full", "wash": "off"},
    "sound": {"track": "none"},
    "scenery": {"ship": "out", "trap": "shut"}
  },
  "scenes": [
    {"name": "storm", "cues": [
      {"name": "1", "set": {"lights": {"house": "off", "wash": "blue"}}},
      {"name": "2", "confirm": true,
        "set": {"sound": {"track": "gale"}, "scenery": {"ship": "in"}}},
      {"name": "3", "set": {"lights": {"wash": "lightning"}}, "starts": {"4": 1500}},
      {"name": "4", "set": {"sound": {"track": "thunder"}}}
    ]},
    {"name": "island", "cues": [
      {"name": "5", "set": {"lights": {"wash": "amber"}, "sound": {"track": "surf"}},
        "starts": {"6": 4000}},
      {"name": "6", "confirm": true, "set": {"scenery": {"ship": "out"}}}
    ]},
    {"name": "cave", "cues": [
      {"name": "7", "confirm": true,
        "set": {"lights": {"wash": "green"}, "scenery": {"trap": "open"}}}
    ]}
  ]
}
