{
  "name": "Saltmarsh and High Moor",
  "candidates": ["Imogen Achebe", "Tom Brandreth", "Priya Castell", "Owen Dunmore"],
  "areas": [
    {
      "code": "10",
      "name": "Harbour",
      "places": [
        {"code": "11", "name": "Custom House", "electorate": 1840, "expected": [702, 371, 118, 64]},
        {"code": "12", "name": "Fish Market", "electorate": 1215, "expected": [488, 215, 71, 39]},
        {"code": "13", "name": "Lifeboat Station", "electorate": 640, "expected": [221, 148, 52, 20]},
        {"code": "14", "name": "Ropewalk School", "electorate": 2130, "expected": [744, 462, 166, 81]}
      ]
    },
    {
      "code": "20",
      "name": "Old Town",
      "places": [
        {"code": "21", "name": "Corn Exchange", "electorate": 2460, "expected": [655, 688, 301, 72]},
        {"code": "22", "name": "St Brannock's Hall", "electorate": 1375, "expected": [342, 431, 168, 35]},
        {"code": "23", "name": "Public Library", "electorate": 1690, "expected": [471, 402, 279, 44]}
      ]
    },
    {
      "code": "30",
      "name": "The Levels",
      "places": [
        {"code": "31", "name": "Eel Bridge", "electorate": 520, "expected": [88, 214, 31, 42]},
        {"code": "32", "name": "Sedge Green", "electorate": 910, "expected": [161, 377, 58, 66]},
        {"code": "33", "name": "Pumping Station", "electorate": 385, "expected": [70, 151, 19, 33]}
      ]
    },
    {
      "code": "40",
      "name": "High Moor",
      "places": [
        {"code": "41", "name": "Quarry Institute", "electorate": 1120, "expected": [301, 322, 54, 97]},
        {"code": "42", "name": "Drovers' Inn", "electorate": 445, "expected": [66, 192, 27, 38]},
        {"code": "43", "name": "Tarn End", "electorate": 130, "expected": [17, 58, 12, 9]}
      ]
    }
  ]
}
