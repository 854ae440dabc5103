{
  "original_price": 2000.00,
  "changes": [
    {
      "service": "flight",
      "severity": "minor",
      "need_checks": [],
      "loses": []
    },
    {
      "service": "hotel",
      "severity": "minor",
      "need_checks": [
        {
          "need": {
            "traveler": "Maya",
            "feature": "door_width_mm",
            "must_be": {
              "at_least": 850.00
            },
            "confirmed_in": "letter of 4 January"
          },
          "fit": "met",
          "measured": 900.00
        },
        {
          "need": {
            "traveler": "Maya",
            "feature": "shower_step_mm",
            "must_be": {
              "at_most": 15.00
            },
            "confirmed_in": "e-mail of 6 January"
          },
          "fit": "met",
          "measured": 10.00
        }
      ],
      "loses": []
    },
    {
      "service": "flight",
      "severity": "access_lost",
      "need_checks": [],
      "loses": [
        "transfer"
      ]
    }
  ],
  "services": [
    {
      "service": "flight",
      "status": "usable",
      "lost_needs": [],
      "grounds": [],
      "price_reduction": 0.00,
      "price_increase": 45.00
    },
    {
      "service": "transfer",
      "status": {
        "disconnected": "flight"
      },
      "lost_needs": [
        {
          "traveler": "Maya",
          "feature": "step_free",
          "must_be": "provided",
          "confirmed_in": "letter of 4 January"
        }
      ],
      "grounds": [
        "access_need_lost"
      ],
      "price_reduction": 100.00,
      "price_increase": 0.00
    },
    {
      "service": "hotel",
      "status": "usable",
      "lost_needs": [],
      "grounds": [],
      "price_reduction": 50.00,
      "price_increase": 0.00
    },
    {
      "service": "boat",
      "status": "usable",
      "lost_needs": [],
      "grounds": [],
      "price_reduction": 0.00,
      "price_increase": 0.00
    }
  ],
  "increases": {
    "total": 45.00,
    "limit": 160.00,
    "is_over_limit": false
  },
  "options": {
    "travel": {
      "without": [
        "transfer"
      ],
      "price_reduction": 150.00,
      "price_increase": 45.00,
      "settlement": {
        "cost": 1895.00,
        "refund": 0.00,
        "still_to_pay": 395.00
      }
    },
    "cancel": {
      "is_free": true,
      "fee_percent": 0.00,
      "settlement": {
        "cost": 0.00,
        "refund": 1500.00,
        "still_to_pay": 0.00
      }
    }
  },
  "offers": []
}
