{
  "accepted": [
    {
      "name": "widest.csv",
      "rows": 2500,
      "bad_rows": 0,
      "fields": {
        "tilt": {
          "numbers": 2369,
          "missing": 131,
          "text": 0,
          "longest_run": {
            "value": 0.0837,
            "length": 1,
            "row": 2
          },
          "placeholders": [],
          "ordinary": {
            "count": 2369,
            "low": -0.9652,
            "high": 0.9859,
            "mean": 0.015076614605318705,
            "spread": 0.40352563444581335,
            "skew": -0.012588887283206356
          }
        },
        "pressure": {
          "numbers": 2500,
          "missing": 0,
          "text": 0,
          "longest_run": {
            "value": 997.8,
            "length": 2,
            "row": 261
          },
          "placeholders": [
            {
              "value": 999,
              "count": 6
            },
            {
              "value": 999.9,
              "count": 5
            }
          ],
          "ordinary": {
            "count": 2489,
            "low": 980,
            "high": 1020,
            "mean": 999.8360787464845,
            "spread": 11.545507286422279,
            "skew": 0.005589351379121294
          }
        },
        "noted": {
          "numbers": 2463,
          "missing": 0,
          "text": 37,
          "longest_run": {
            "value": 0.4494910647887381,
            "length": 1,
            "row": 2
          },
          "placeholders": [],
          "ordinary": {
            "count": 2463,
            "low": 0.0010294234176968509,
            "high": 0.9999898928079048,
            "mean": 0.4943528050357398,
            "spread": 0.2878360221905396,
            "skew": 0.006684528391973042
          }
        },
        "huge": {
          "numbers": 2500,
          "missing": 0,
          "text": 0,
          "longest_run": {
            "value": 6.51593e+307,
            "length": 1,
            "row": 2
          },
          "placeholders": [],
          "ordinary": {
            "count": 2500,
            "low": 2.39e+304,
            "high": 9.99967e+307,
            "mean": 5.147008416e+307,
            "spread": 2.880543921504446e+307,
            "skew": -0.06508598706855677
          }
        },
        "tiny": {
          "numbers": 2500,
          "missing": 0,
          "text": 0,
          "longest_run": {
            "value": 2.88723e-301,
            "length": 1,
            "row": 2
          },
          "placeholders": [],
          "ordinary": {
            "count": 2500,
            "low": -4.99386e-301,
            "high": 4.99396e-301,
            "mean": 7.209886399999992e-303,
            "spread": 2.8676381278522834e-301,
            "skew": -0.03876322333151257
          }
        }
      }
    }
  ]
}
