{
  "time_zone": "America/Chicago",
  "buildings": ["Main", "Heart Center", "Imaging Pavilion"],
  "walks": [
    {"between": ["Main", "Heart Center"], "minutes": 5},
    {"between": ["Main", "Imaging Pavilion"], "minutes": 12},
    {"between": ["Heart Center", "Imaging Pavilion"], "minutes": 15}
  ]
}
