{
  "contract": {
    "periods": [
      {"from": "2026-04-01", "to": "2026-04-30"},
      {"from": "2026-05-01", "to": "2026-05-31"},
      {"from": "2026-06-01", "to": "2026-06-30"}
    ],
    "threshold_percent": 5,
    "fee": {
      "price_per_kwh": 0.24,
      "contractor_share_percent": 40,
      "guaranteed_kwh": 35000,
      "shortfall_price_per_kwh": 0.12
    }
  },
  "fee_paid": 3763.78,
  "stores": [
    {
      "id": "Harrogate",
      "station": "Leeds",
      "formula": {
        "kwh_per_day": 820, "kwh_per_open_hour": 14.5, "open_hours": 14,
        "kwh_per_degree_day": 21.35, "base_celsius": 5
      },
      "readings": [
        {"from": "2026-04-01", "to": "2026-04-30", "kwh": 28140.5},
        {"from": "2026-05-01", "to": "2026-05-31", "kwh": 32950},
        {"from": "2026-06-01", "to": "2026-06-30", "kwh": 34410.2}
      ],
      "changes": [
        {
          "id": "cabinet doors", "from": "2026-04-01",
          "what": {"type": "equipment", "made_by": "contractor", "kwh_per_day": -190}
        },
        {
          "id": "freezer aisle", "from": "2026-05-11",
          "what": {"type": "equipment", "made_by": "chain", "kwh_per_day": 96, "kwh_per_degree_day": 1.8}
        }
      ]
    },
    {
      "id": "Otley",
      "station": "Leeds",
      "formula": {
        "kwh_per_day": 510, "kwh_per_open_hour": 9.25, "open_hours": 12,
        "kwh_per_degree_day": 13.1, "base_celsius": 5
      },
      "readings": [
        {"from": "2026-04-01", "to": "2026-04-30", "kwh": 17310},
        {"from": "2026-05-01", "to": "2026-05-31", "kwh": 19480.7},
        {"from": "2026-06-01", "to": "2026-06-30", "kwh": 20950}
      ],
      "changes": [
        {
          "id": "drinks chiller", "from": "2026-04-20",
          "what": {"type": "equipment", "made_by": "chain", "kwh_per_day": 22}
        },
        {
          "id": "late opening", "from": "2026-06-01",
          "what": {"type": "hours", "extra_per_day": 2}
        }
      ]
    },
    {
      "id": "Wetherby",
      "station": "Leeds",
      "formula": {
        "kwh_per_day": 640, "kwh_per_open_hour": 11, "open_hours": 13,
        "kwh_per_degree_day": 16.8, "base_celsius": 5
      },
      "readings": [
        {"from": "2026-04-01", "to": "2026-04-30", "kwh": 23890},
        {"from": "2026-05-01", "to": "2026-05-31", "kwh": 11020.4},
        {"from": "2026-06-01", "to": "2026-06-30", "kwh": null}
      ],
      "changes": [
        {
          "id": "flood", "from": "2026-05-09", "to": "2026-05-28",
          "what": {"type": "closure", "kwh_per_day": 40}
        }
      ]
    }
  ],
  "weather": {
    "Leeds": {
      "2026-04-01": 8.0, "2026-04-02": 9.4, "2026-04-03": 10.5, "2026-04-04": 11.2,
      "2026-04-05": 11.4, "2026-04-06": 11.0, "2026-04-07": 10.1, "2026-04-08": 9.0,
      "2026-04-09": 7.8, "2026-04-10": 6.8, "2026-04-11": 6.2, "2026-04-12": 6.1,
      "2026-04-13": 6.6, "2026-04-14": 7.5, "2026-04-15": 8.8, "2026-04-16": 10.2,
      "2026-04-17": 11.5, "2026-04-18": 12.4, "2026-04-19": 12.8, "2026-04-20": 12.7,
      "2026-04-21": 12.0, "2026-04-22": 11.0, "2026-04-23": 9.8, "2026-04-24": 8.7,
      "2026-04-25": 7.9, "2026-04-26": 7.5, "2026-04-27": 7.7, "2026-04-28": 8.5,
      "2026-04-29": 9.7, "2026-04-30": 11.0, "2026-05-01": 12.4, "2026-05-02": 13.5,
      "2026-05-03": 14.1, "2026-05-04": 14.2, "2026-05-05": 13.8, "2026-05-06": 12.9,
      "2026-05-07": 11.8, "2026-05-08": 10.6, "2026-05-09": 9.6, "2026-05-10": 9.1,
      "2026-05-11": 9.0, "2026-05-12": 9.5, "2026-05-13": 10.5, "2026-05-14": 11.8,
      "2026-05-15": 13.2, "2026-05-16": 14.5, "2026-05-17": 15.3, "2026-05-18": 15.7,
      "2026-05-19": 15.5, "2026-05-20": 14.8, "2026-05-21": 13.7, "2026-05-22": 12.6,
      "2026-05-23": 11.5, "2026-05-24": 10.7, "2026-05-25": 10.4, "2026-05-26": 10.7,
      "2026-05-27": 11.5, "2026-05-28": 12.7, "2026-05-29": 14.1, "2026-05-30": 15.4,
      "2026-05-31": 16.4, "2026-06-01": 17.1, "2026-06-02": 17.1, "2026-06-03": 16.6,
      "2026-06-04": 15.7, "2026-06-05": 14.5, "2026-06-06": 13.4, "2026-06-07": 12.4,
      "2026-06-08": 11.9, "2026-06-09": 11.9, "2026-06-10": 12.5, "2026-06-11": 13.5,
      "2026-06-12": 14.9, "2026-06-13": 16.3, "2026-06-14": 17.5, "2026-06-15": 18.3,
      "2026-06-16": 18.6, "2026-06-17": 18.3, "2026-06-18": 17.6, "2026-06-19": 16.5,
      "2026-06-20": 15.3, "2026-06-21": 14.3, "2026-06-22": 13.5, "2026-06-23": 13.3,
      "2026-06-24": 13.6, "2026-06-25": 14.5, "2026-06-26": 15.7, "2026-06-27": 17.1,
      "2026-06-28": 18.4, "2026-06-29": 19.4, "2026-06-30": 20.0
    }
  }
}
