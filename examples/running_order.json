{
  "discomfort": {
    "weekday": [8, 9, 10, 10, 10, 8, 5, 2, 1, 0, 0, 0, 0, 0, 0, 0, 0, 0, 1, 1, 2, 3, 4, 6],
    "weekend": [9, 10, 12, 12, 12, 10, 8, 5, 4, 3, 3, 3, 3, 3, 3, 3, 3, 3, 4, 4, 5, 5, 6, 7]
  },
  "regions": { "Americas": { "members": 900 }, "Europe": { "members": 1100 } },
  "places": {
    "São Paulo": { "region": "Americas", "offset": "-03:00", "weekend": ["sat", "sun"] },
    "Berlin": { "region": "Europe", "offset": "+02:00", "weekend": ["sat", "sun"] }
  },
  "speakers": {
    "Ana": { "place": "São Paulo", "awake": "07:00-23:00", "min_rest_minutes": 660 },
    "Greta": { "place": "Berlin", "awake": "07:00-19:00", "min_rest_minutes": 660 },
    "Luis": { "place": "São Paulo", "awake": "14:00-02:00", "min_rest_minutes": 600 }
  },
  "sessions": [
    {
      "title": "Opening", "minutes": 60, "speakers": ["Greta"], "position": "first", "required": true,
      "audience": { "São Paulo": 300, "Berlin": 400 }
    },
    {
      "title": "Keynote", "minutes": 60, "speakers": ["Ana"], "alone": true,
      "audience": { "São Paulo": 400, "Berlin": 500 }
    },
    {
      "title": "Tides, part 1", "minutes": 60, "speakers": ["Ana"],
      "audience": { "São Paulo": 80, "Berlin": 70 }
    },
    {
      "title": "Tides, part 2", "minutes": 60, "speakers": ["Greta"], "after": ["Tides, part 1"],
      "audience": { "São Paulo": 80, "Berlin": 70 }
    },
    {
      "title": "Posters", "minutes": 120, "speakers": [],
      "audience": { "São Paulo": 60, "Berlin": 90 }
    },
    {
      "title": "Closing", "minutes": 60, "speakers": ["Greta"], "position": "last", "required": true,
      "audience": { "São Paulo": 250, "Berlin": 350 }
    },
    {
      "title": "Night sky", "minutes": 60, "speakers": ["Luis"],
      "audience": { "São Paulo": 40, "Berlin": 20 }
    }
  ],
  "slots": [{ "start": "2027-06-07T11:00:00Z", "minutes": 480, "every": 60 }],
  "tracks": 2
}
