{
  "accepted": [
    {
      "name": "narrow.csv",
      "rows": 100000,
      "bad_rows": 0,
      "fields": {
        "tilt": {
          "numbers": 95059,
          "missing": 4941,
          "text": 0,
          "longest_run": {
            "value": -0.0883,
            "length": 2,
            "row": 33748
          },
          "placeholders": [],
          "ordinary": {
            "count": 95059,
            "low": -0.9937,
            "high": 0.9979,
            "mean": 0.0006748892792897041,
            "spread": 0.40897520292119427,
            "skew": 0.0010105791267139858
          }
        },
        "pressure": {
          "numbers": 100000,
          "missing": 0,
          "text": 0,
          "longest_run": {
            "value": 1004.5,
            "length": 3,
            "row": 29034
          },
          "placeholders": [
            {
              "value": 999,
              "count": 260
            },
            {
              "value": 999.9,
              "count": 237
            }
          ],
          "ordinary": {
            "count": 99503,
            "low": 980,
            "high": 1020,
            "mean": 1000.0422298825162,
            "spread": 11.554721306685778,
            "skew": -0.0030942971260614
          }
        },
        "noted": {
          "numbers": 98986,
          "missing": 0,
          "text": 1014,
          "longest_run": {
            "value": 0.4494910647887381,
            "length": 1,
            "row": 2
          },
          "placeholders": [],
          "ordinary": {
            "count": 98986,
            "low": 0.0000071217101568210595,
            "high": 0.9999964234415455,
            "mean": 0.5017551171773557,
            "spread": 0.2890189226980648,
            "skew": -0.00585308378084862
          }
        },
        "huge": {
          "numbers": 100000,
          "missing": 0,
          "text": 0,
          "longest_run": {
            "value": 6.51593e+307,
            "length": 1,
            "row": 2
          },
          "placeholders": [],
          "ordinary": {
            "count": 100000,
            "low": 8e+302,
            "high": 9.99993e+307,
            "mean": 4.9837170661e+307,
            "spread": 2.8992562997197963e+307,
            "skew": 0.0009401782534854197
          }
        },
        "tiny": {
          "numbers": 100000,
          "missing": 0,
          "text": 0,
          "longest_run": {
            "value": 2.88723e-301,
            "length": 1,
            "row": 2
          },
          "placeholders": [],
          "ordinary": {
            "count": 100000,
            "low": -4.99977e-301,
            "high": 4.99996e-301,
            "mean": 4.773050800000002e-304,
            "spread": 2.882593133904571e-301,
            "skew": -0.0031356485560523873
          }
        }
      }
    }
  ]
}
