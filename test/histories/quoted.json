{
  "accepted": [
    {
      "name": "quoted.csv",
      "rows": 30000,
      "bad_rows": 0,
      "fields": {
        "tilt": {
          "numbers": 28461,
          "missing": 1539,
          "text": 0,
          "longest_run": {
            "value": 0.0837,
            "length": 1,
            "row": 2
          },
          "placeholders": [],
          "ordinary": {
            "count": 28461,
            "low": -0.9908,
            "high": 0.9979,
            "mean": 0.0028681142616211724,
            "spread": 0.40763865331111154,
            "skew": -0.0019602378844560133
          }
        },
        "pressure": {
          "numbers": 30000,
          "missing": 0,
          "text": 0,
          "longest_run": {
            "value": 1004.5,
            "length": 3,
            "row": 29034
          },
          "placeholders": [
            {
              "value": 999,
              "count": 85
            },
            {
              "value": 999.9,
              "count": 67
            }
          ],
          "ordinary": {
            "count": 29848,
            "low": 980,
            "high": 1020,
            "mean": 999.9778444116859,
            "spread": 11.551619896054017,
            "skew": 0.008106741117760533
          }
        },
        "noted": {
          "numbers": 29682,
          "missing": 0,
          "text": 318,
          "longest_run": {
            "value": 0.4494910647887381,
            "length": 1,
            "row": 2
          },
          "placeholders": [],
          "ordinary": {
            "count": 29682,
            "low": 0.000015727121268405142,
            "high": 0.9999964234415455,
            "mean": 0.5016971478848512,
            "spread": 0.28826352535996835,
            "skew": -0.0037840886255254076
          }
        },
        "huge": {
          "numbers": 30000,
          "missing": 0,
          "text": 0,
          "longest_run": {
            "value": 6.51593e+307,
            "length": 1,
            "row": 2
          },
          "placeholders": [],
          "ordinary": {
            "count": 30000,
            "low": 4.9e+303,
            "high": 9.99969e+307,
            "mean": 5.009828354666667e+307,
            "spread": 2.8942574804412e+307,
            "skew": -0.00027865122123552766
          }
        },
        "tiny": {
          "numbers": 30000,
          "missing": 0,
          "text": 0,
          "longest_run": {
            "value": 2.88723e-301,
            "length": 1,
            "row": 2
          },
          "placeholders": [],
          "ordinary": {
            "count": 30000,
            "low": -4.99942e-301,
            "high": 4.99951e-301,
            "mean": 1.0811096000000027e-303,
            "spread": 2.8811217841049155e-301,
            "skew": -0.009698198760325674
          }
        }
      }
    }
  ]
}
