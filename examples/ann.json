{
  "agreement": {
    "formula": { "criterion_level": 85, "criterion_minutes": 480, "exchange_rate": 3 },
    "bands": [
      { "name": "none", "from_dose": 0, "allowance": 0 },
      { "name": "noisy", "from_dose": 100, "allowance": 5.00, "rest_minutes": 20 },
      { "name": "severe", "from_dose": 200, "allowance": 12.00, "rest_minutes": 60 }
    ],
    "rest_day_minutes": 480
  },
  "areas": {
    "press": {
      "recorded": [{ "date": "2023-05-02", "level": 82 }],
      "new": [{ "date": "2026-11-16", "level": 88 }],
      "machine_changes": ["2026-03-10"]
    }
  },
  "workers": {
    "Ann": {
      "rest_banked": 420,
      "shifts": [
        { "date": "2026-03-09", "minutes": { "press": 480 }, "paid": 0, "rest_credited": 0 },
        { "date": "2026-03-10", "minutes": { "press": 480 }, "paid": 0, "rest_credited": 0 },
        { "date": "2026-03-11", "minutes": { "press": 240 }, "paid": 0, "rest_credited": 0 }
      ]
    }
  }
}
