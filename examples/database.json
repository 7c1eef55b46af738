{
  "next_number": 13,
  "claims": [
    {
      "number": 1,
      "text": "Move the orders service to Postgres",
      "links": []
    },
    {
      "number": 2,
      "text": "The migration needs a weekend of downtime",
      "under": 1,
      "links": []
    },
    {
      "number": 3,
      "text": "Writing to both databases lets us switch, and switch back, while live",
      "under": 2,
      "links": [
        6
      ]
    },
    {
      "number": 4,
      "text": "Dual writes drift apart",
      "under": 3,
      "links": []
    },
    {
      "number": 5,
      "text": "Nobody here has run Postgres",
      "under": 1,
      "links": []
    },
    {
      "number": 7,
      "text": "Priya ran it for four years",
      "under": 5,
      "links": []
    },
    {
      "number": 6,
      "text": "There's no way back if it goes wrong",
      "under": 1,
      "links": []
    },
    {
      "number": 8,
      "text": "Hire a database administrator",
      "links": [
        9
      ]
    },
    {
      "number": 9,
      "text": "Spend that budget on a managed service",
      "links": [
        8
      ]
    },
    {
      "number": 10,
      "text": "Archive orders after two years",
      "links": []
    },
    {
      "number": 11,
      "text": "Auditors need seven years of them",
      "under": 10,
      "links": []
    },
    {
      "number": 12,
      "text": "They can query the archive",
      "under": 11,
      "links": []
    }
  ]
}
