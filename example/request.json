{
  "visits": [
    {"type": "blood-draw", "department": "clinic"},
    {"type": "mri", "department": "imaging"},
    {"type": "cardiology", "department": "clinic"}
  ],
  "gaps": [
    {"first": "blood-draw", "then": "mri", "min_minutes": 45},
    {"first": "mri", "then": "cardiology", "min_minutes": 60, "max_minutes": 10080}
  ]
}
