{
  "reminders": [
    {"job": "fresh cow check", "after": "calving", "days": 3, "until": "breeding"},
    {"job": "start watching for heat", "after": "calving", "days": 50, "until": "breeding"},
    {"job": "watch for return to heat", "after": "breeding", "days": 21, "until": "check"},
    {"job": "pregnancy check", "after": "breeding", "days": 32, "until": "check"},
    {"job": "dry off", "after": "breeding", "days": 220},
    {"job": "move to the calving pen", "after": "breeding", "days": 266},
    {"job": "plan to breed again", "after": "open_check", "days": 1}
  ]
}
