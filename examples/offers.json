{
  "assessed_on": "2027-05-01",
  "booking": {
    "reference": "AH-1042",
    "currency": "GBP",
    "departure": "2027-06-12",
    "paid": 1500,
    "services": [
      {
        "id": "flight", "kind": "travel", "price": 600, "places": ["Gatwick", "Faro"],
        "period": {"starts": "2027-06-12T08:00:00+01:00", "ends": "2027-06-12T11:00:00+01:00"}
      },
      {
        "id": "transfer", "kind": "transfer", "price": 100, "places": ["Faro", "Hotel Mar"],
        "period": {"starts": "2027-06-12T13:00:00+01:00", "ends": "2027-06-12T14:00:00+01:00"},
        "needs": [
          {"traveler": "Maya", "feature": "step_free", "must_be": "provided",
           "confirmed_in": "letter of 4 January"}
        ],
        "depends_on": [
          {"service": "flight", "timing": "after", "gap_minutes": 90, "same_place": true},
          {"service": "hotel", "timing": "any_time", "same_place": true}
        ]
      },
      {
        "id": "hotel", "kind": "stay", "price": 1150, "places": ["Hotel Mar"],
        "period": {"starts": "2027-06-12T14:00:00+01:00", "ends": "2027-06-19T10:00:00+01:00"},
        "needs": [
          {"traveler": "Maya", "feature": "door_width_mm", "must_be": {"at_least": 850},
           "confirmed_in": "letter of 4 January"},
          {"traveler": "Maya", "feature": "shower_step_mm", "must_be": {"at_most": 15},
           "confirmed_in": "e-mail of 6 January"}
        ]
      },
      {
        "id": "boat", "kind": "excursion", "price": 150, "places": ["Hotel Mar", "Marina"],
        "period": {"starts": "2027-06-14T10:00:00+01:00", "ends": "2027-06-14T16:00:00+01:00"},
        "depends_on": [{"service": "hotel", "timing": "during", "same_place": true}]
      }
    ]
  },
  "terms": {
    "main_services": ["travel", "stay"],
    "max_shift_minutes": 720,
    "max_downgrade_percent": 20,
    "max_price_increase_percent": 8,
    "cancellation_fee_percent": 10,
    "late_cancellation_fees": [
      {"within_days": 70, "percent": 50},
      {"within_days": 14, "percent": 100}
    ]
  },
  "changes": [{"service": "hotel", "notified": "2027-04-28", "what": "withdrawal"}],
  "offers": [
    {
      "id": "narrow",
      "changes": [
        {"service": "hotel", "what": {"substitution": {
          "worth": 1150, "places": ["Hotel Mar"],
          "survey": {"measurements": {"door_width_mm": 840}}
        }}}
      ]
    },
    {
      "id": "unmeasured",
      "changes": [
        {"service": "hotel", "what": {"substitution": {
          "worth": 1150, "places": ["Hotel Mar"],
          "survey": {"measurements": {"door_width_mm": 900}}
        }}}
      ]
    },
    {
      "id": "sol",
      "changes": [
        {"service": "hotel", "what": {"substitution": {
          "worth": 900, "places": ["Hotel Sol"],
          "survey": {"measurements": {"door_width_mm": 900, "shower_step_mm": 10}}
        }}}
      ]
    },
    {
      "id": "sol-van",
      "changes": [
        {"service": "hotel", "what": {"substitution": {
          "worth": 900, "places": ["Hotel Sol"],
          "survey": {"measurements": {"door_width_mm": 900, "shower_step_mm": 10}}
        }}},
        {"service": "transfer", "what": {"substitution": {
          "worth": 100, "places": ["Faro", "Hotel Sol"],
          "survey": {"facilities": {"step_free": true}}
        }}}
      ]
    },
    {
      "id": "suite", "open_until": "2027-04-30",
      "changes": [
        {"service": "hotel", "what": {"substitution": {
          "worth": 1300, "places": ["Hotel Mar"],
          "survey": {"measurements": {"door_width_mm": 900, "shower_step_mm": 10}}
        }}}
      ]
    },
    {
      "id": "annex", "open_until": "2027-05-08", "goodwill": 50,
      "changes": [
        {"service": "hotel", "what": {"substitution": {
          "worth": 1000, "places": ["Hotel Mar"],
          "survey": {"measurements": {"door_width_mm": 900, "shower_step_mm": 10}}
        }}}
      ]
    }
  ]
}
