{
  "starting_allowance": "0.05",
  "questions": [
    {
      "name": "Survival",
      "depth": 0,
      "parts": 4
    },
    {
      "name": "Hospital stays",
      "depth": 1,
      "parts": 1
    },
    {
      "name": "Walking distance",
      "depth": 2,
      "parts": 1
    },
    {
      "name": "Quality of life",
      "depth": 1,
      "parts": 1
    },
    {
      "name": "Fatigue",
      "depth": 2,
      "parts": 1
    },
    {
      "name": "Sleep",
      "depth": 2,
      "parts": 1
    },
    {
      "name": "Stroke",
      "depth": 0,
      "parts": 1
    }
  ],
  "sets": [
    {
      "name": "Hopeful",
      "p_values": [
        "0.004",
        "0.011",
        "0.018",
        "0.015",
        "0.008",
        "0.03",
        "0.006"
      ]
    },
    {
      "name": "Near miss",
      "p_values": [
        "0.045",
        "0.002",
        "0.01",
        "0.03",
        "0.001",
        "0.2",
        "0.004"
      ]
    }
  ]
}
