{
  "build": "a1b2c3d4",
  "enums": {
    "gear": {"base": "i8", "names": {"reverse": -1, "park": 0, "drive": 1}}
  },
  "flags": {
    "lamps": {"base": "u8", "names": {"left": 0, "right": 1, "fog": 2}}
  },
  "messages": [
    {"number": 1, "text": "Started in {vin:char[17]}"},
    {"number": 2, "text": "{speed:u16} km/h in {gear:gear}, lamps {lamps:lamps}"},
    {"number": 3, "text": "Cells at {cells:u16[]} mV and {heat:f32} °C"}
  ]
}
