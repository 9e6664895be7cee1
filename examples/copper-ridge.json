{
  "terms": {
    "min_blocks": 2,
    "max_blocks": 6,
    "excluded": [[4, 1]],
    "companies": {
      "Acme": {"holding_limit": 10, "already_held": 6},
      "Boreal": {"holding_limit": 10},
      "Cobalt": {"holding_limit": 10}
    }
  },
  "applications": [
    {"id": "E1", "company": "Acme", "filed_at": "2027-01-04T09:00:00+08:00",
     "blocks": [[2, 0], [2, 1], [2, 2]]},
    {"id": "E2", "company": "Boreal", "filed_at": "2027-01-04T09:00:00+08:00",
     "blocks": [[0, 1], [1, 1], [2, 1], [3, 1], [4, 1]]},
    {"id": "E3", "company": "Cobalt", "filed_at": "2027-01-04T10:30:00+08:00",
     "blocks": [[1, 0], [1, 1], [2, 0]]},
    {"id": "E4", "company": "Acme", "filed_at": "2027-01-05T09:00:00+08:00",
     "blocks": [[3, 0], [3, 1]]}
  ],
  "ballots": [["E1", "E2"]]
}
