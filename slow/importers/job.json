{
  "layout": [4, 1, 1],
  "dead": [],
  "table": [1, 2, 3, 4],
  "allowance": 256,
  "sigmas": 3,
  "number": null,
  "counts": [100, 200, 300, 400]
}
