{
  "terms": {
    "min_blocks": 2,
    "max_blocks": 3,
    "excluded": [[1, 0]],
    "companies": {"Acme": {"holding_limit": 50}, "Boreal": {"holding_limit": 50}}
  },
  "applications": [
    {"id": "E1", "company": "Acme", "filed_at": "2027-01-04T09:00:00+08:00",
     "blocks": [[0, 0], [1, 0], [2, 0], [3, 0], [4, 0], [5, 0]],
     "accept_part": true, "targets": [[5, 0], [2, 0]]},
    {"id": "E2", "company": "Boreal", "filed_at": "2027-01-05T09:00:00+08:00",
     "blocks": [[2, 0], [2, 1]]}
  ]
}
