{
  "contract": {
    "periods": [
      {"from": "2026-06-01", "to": "2026-06-03"},
      {"from": "2026-06-04", "to": "2026-06-06"}
    ],
    "threshold_percent": 5,
    "fee": {
      "price_per_kwh": 0.25,
      "contractor_share_percent": 40,
      "guaranteed_kwh": 1500,
      "shortfall_price_per_kwh": 0.1
    },
    "yearly": {
      "years": [
        {"from": "2026-06-01", "to": "2026-06-03", "guaranteed_kwh": 600, "fee_paid": 70},
        {"from": "2026-06-04", "to": "2026-06-06", "guaranteed_kwh": 900, "fee_paid": 144,
         "price_per_kwh": 0.3, "penalty_cap": 15}
      ],
      "carry_surplus": true,
      "ease_for_closures": true
    }
  },
  "fee_paid": 214,
  "stores": [
    {
      "id": "Ilkley",
      "station": "Leeds",
      "formula": {
        "kwh_per_day": 660, "kwh_per_open_hour": 20, "open_hours": 12,
        "kwh_per_degree_day": 10, "base_celsius": 5
      },
      "readings": [
        {"from": "2026-06-01", "to": "2026-06-03", "kwh": 2300},
        {"from": "2026-06-04", "to": "2026-06-06", "kwh": 1800}
      ],
      "changes": [
        {
          "id": "refit", "from": "2026-06-05", "to": "2026-06-05",
          "what": {"type": "closure", "kwh_per_day": 100}
        }
      ]
    }
  ],
  "weather": {
    "Leeds": {
      "2026-06-01": 15, "2026-06-02": 15, "2026-06-03": 15,
      "2026-06-04": 15, "2026-06-05": 15, "2026-06-06": 15
    }
  }
}
