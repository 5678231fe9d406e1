{
  "accepted": [
    {
      "name": "wide.csv",
      "rows": 5000,
      "bad_rows": 0,
      "fields": {
        "tilt": {
          "numbers": 4736,
          "missing": 264,
          "text": 0,
          "longest_run": {
            "value": 0.0837,
            "length": 1,
            "row": 2
          },
          "placeholders": [],
          "ordinary": {
            "count": 4736,
            "low": -0.9854,
            "high": 0.9867,
            "mean": 0.003582052364864867,
            "spread": 0.40908863866544365,
            "skew": -0.003786967683576909
          }
        },
        "pressure": {
          "numbers": 5000,
          "missing": 0,
          "text": 0,
          "longest_run": {
            "value": 997.8,
            "length": 2,
            "row": 261
          },
          "placeholders": [
            {
              "value": 999,
              "count": 15
            },
            {
              "value": 999.9,
              "count": 8
            }
          ],
          "ordinary": {
            "count": 4977,
            "low": 980,
            "high": 1020,
            "mean": 999.9398231866587,
            "spread": 11.663345321118088,
            "skew": 0.0004989700493035383
          }
        },
        "noted": {
          "numbers": 4939,
          "missing": 0,
          "text": 61,
          "longest_run": {
            "value": 0.4494910647887381,
            "length": 1,
            "row": 2
          },
          "placeholders": [],
          "ordinary": {
            "count": 4939,
            "low": 0.0003894293769423074,
            "high": 0.9999898928079048,
            "mean": 0.49874694582680706,
            "spread": 0.2882732433192033,
            "skew": -0.007207647537582363
          }
        },
        "huge": {
          "numbers": 5000,
          "missing": 0,
          "text": 0,
          "longest_run": {
            "value": 6.51593e+307,
            "length": 1,
            "row": 2
          },
          "placeholders": [],
          "ordinary": {
            "count": 5000,
            "low": 2.39e+304,
            "high": 9.99967e+307,
            "mean": 5.065165874e+307,
            "spread": 2.9029313305787033e+307,
            "skew": -0.02519581367471481
          }
        },
        "tiny": {
          "numbers": 5000,
          "missing": 0,
          "text": 0,
          "longest_run": {
            "value": 2.88723e-301,
            "length": 1,
            "row": 2
          },
          "placeholders": [],
          "ordinary": {
            "count": 5000,
            "low": -4.99886e-301,
            "high": 4.99715e-301,
            "mean": 1.1902886000000022e-303,
            "spread": 2.871047538681081e-301,
            "skew": -0.008045033102921074
          }
        }
      }
    }
  ]
}
