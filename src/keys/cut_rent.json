{
  "balance": 49800.00,
  "cushion": 500.00,
  "rows": [
    {
      "name": "Rent",
      "kind": "bill",
      "schedule": {
        "first": "2027-01-15",
        "day": 15,
        "repeat": "monthly",
        "weekend": "stay"
      },
      "former": [],
      "amounts": {
        "initial": 1200.00,
        "changes": [
          {
            "due": "2027-01-15",
            "amount": 120.00,
            "scope": "this_and_later"
          }
        ]
      },
      "paid": {},
      "moves": {
        "2027-02-15": {
          "own_day": "2027-02-15",
          "unmarked": {},
          "paid": [
            {
              "date": "2027-01-07",
              "amount": 200.00
            }
          ],
          "cleared": 0.00,
          "cut_day": "2027-02-15"
        }
      }
    }
  ]
}
