{
  "rules": {
    "min_slope": 0.1,
    "min_cover": 2.5,
    "max_depth": 7
  },
  "capacities": [
    {
      "diameter": 4,
      "slope": 0.1,
      "acres": 3
    },
    {
      "diameter": 4,
      "slope": 0.2,
      "acres": 4
    },
    {
      "diameter": 4,
      "slope": 0.5,
      "acres": 6
    },
    {
      "diameter": 6,
      "slope": 0.1,
      "acres": 9
    },
    {
      "diameter": 6,
      "slope": 0.2,
      "acres": 12
    },
    {
      "diameter": 6,
      "slope": 0.5,
      "acres": 20
    },
    {
      "diameter": 8,
      "slope": 0.1,
      "acres": 19
    },
    {
      "diameter": 8,
      "slope": 0.2,
      "acres": 27
    },
    {
      "diameter": 8,
      "slope": 0.5,
      "acres": 44
    },
    {
      "diameter": 10,
      "slope": 0.1,
      "acres": 35
    },
    {
      "diameter": 10,
      "slope": 0.2,
      "acres": 50
    },
    {
      "diameter": 10,
      "slope": 0.5,
      "acres": 79
    },
    {
      "diameter": 12,
      "slope": 0.1,
      "acres": 58
    },
    {
      "diameter": 12,
      "slope": 0.2,
      "acres": 82
    },
    {
      "diameter": 12,
      "slope": 0.5,
      "acres": 129
    }
  ],
  "field": {
    "junctions": [
      {
        "name": "Road ditch",
        "east": 0,
        "north": 0,
        "ground": 1872.4,
        "drain": {
          "outlet": {
            "lowest": 1867.5
          }
        }
      },
      {
        "name": "West 1",
        "east": 420,
        "north": 380,
        "ground": 1873.9,
        "drain": {
          "pipe": {
            "downstream": 0,
            "acres": 9
          }
        }
      },
      {
        "name": "Yard",
        "east": 150,
        "north": 900,
        "ground": 1876.1,
        "drain": {
          "pipe": {
            "downstream": 1,
            "acres": 6
          }
        }
      },
      {
        "name": "West 2",
        "east": 760,
        "north": 980,
        "ground": 1875.2,
        "drain": {
          "pipe": {
            "downstream": 1,
            "acres": 14
          }
        }
      },
      {
        "name": "Knoll",
        "east": 900,
        "north": 1600,
        "ground": 1878.3,
        "drain": {
          "pipe": {
            "downstream": 3,
            "acres": 11
          }
        }
      },
      {
        "name": "Fence",
        "east": 700,
        "north": 2300,
        "ground": 1877.4,
        "drain": {
          "pipe": {
            "downstream": 4,
            "acres": 16
          }
        }
      },
      {
        "name": "Slough",
        "east": 1500,
        "north": 1150,
        "ground": 1873.3,
        "drain": {
          "pipe": {
            "downstream": 3,
            "acres": 12
          }
        }
      },
      {
        "name": "Reeds",
        "east": 1550,
        "north": 1700,
        "ground": 1874.8,
        "drain": {
          "pipe": {
            "downstream": 6,
            "acres": 7
          }
        }
      },
      {
        "name": "Creek",
        "east": 2640,
        "north": 200,
        "ground": 1869.8,
        "drain": {
          "outlet": {
            "lowest": 1864.9
          }
        }
      },
      {
        "name": "East 1",
        "east": 2200,
        "north": 700,
        "ground": 1871.9,
        "drain": {
          "pipe": {
            "downstream": 8,
            "acres": 13
          }
        }
      },
      {
        "name": "East 2",
        "east": 2300,
        "north": 1600,
        "ground": 1874.6,
        "drain": {
          "pipe": {
            "downstream": 9,
            "acres": 15
          }
        }
      }
    ]
  }
}
