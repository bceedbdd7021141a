{
  "title": "Pick and roll",
  "names": [
    "Ava",
    "Bea",
    "Cleo",
    "Dina",
    "Eve"
  ],
  "start": [
    {
      "x": 0,
      "y": 13
    },
    {
      "x": 9,
      "y": 9
    },
    {
      "x": -9,
      "y": 9
    },
    {
      "x": 11,
      "y": 2
    },
    {
      "x": 3,
      "y": 9
    }
  ],
  "ball": 1,
  "defenders": [
    {
      "x": 0,
      "y": 11
    },
    {
      "x": 4,
      "y": 7
    }
  ],
  "actions": [
    {
      "player": 4,
      "kind": {
        "cut": {
          "x": -3,
          "y": 3
        }
      },
      "after": []
    },
    {
      "player": 2,
      "kind": {
        "cut": {
          "x": 11,
          "y": 3
        }
      },
      "after": []
    },
    {
      "player": 5,
      "kind": {
        "screen": {
          "spot": {
            "x": 2,
            "y": 12
          },
          "teammate": 1,
          "run": 3
        }
      },
      "after": []
    },
    {
      "player": 1,
      "kind": {
        "dribble": {
          "x": 7,
          "y": 12
        }
      },
      "after": []
    },
    {
      "player": 5,
      "kind": {
        "cut": {
          "x": 1,
          "y": 4
        }
      },
      "after": []
    },
    {
      "player": 1,
      "kind": {
        "pass": 5
      },
      "after": []
    }
  ]
}
