{
  "transmitters": ["central", "north", "south"],
  "overlaps": [["north", "central"], ["central", "south"]],
  "sites": [
    { "name": "ridge", "transmitter": "north" },
    { "name": "quarry", "transmitter": "north" },
    { "name": "town", "transmitter": "central" },
    { "name": "lake", "transmitter": "south" }
  ]
}
