{
  "discomfort": {
    "weekday": [8, 9, 10, 10, 10, 8, 5, 2, 1, 0, 0, 0, 0, 0, 0, 0, 0, 0, 1, 1, 2, 3, 4, 6],
    "weekend": [9, 10, 12, 12, 12, 10, 8, 5, 4, 3, 3, 3, 3, 3, 3, 3, 3, 3, 4, 4, 5, 5, 6, 7]
  },
  "regions": {
    "Americas": { "members": 900 },
    "Europe and Africa": { "members": 1100 },
    "Asia and Pacific": { "members": 600, "past_burden": 30000 }
  },
  "places": {
    "Los Angeles": { "region": "Americas", "offset": "-07:00", "weekend": ["sat", "sun"] },
    "São Paulo": { "region": "Americas", "offset": "-03:00", "weekend": ["sat", "sun"] },
    "Berlin": {
      "region": "Europe and Africa",
      "offset": "+01:00",
      "changes": [{ "at": "2027-03-28T01:00:00Z", "offset": "+02:00" }],
      "weekend": ["sat", "sun"]
    },
    "Cairo": { "region": "Europe and Africa", "offset": "+02:00", "weekend": ["fri", "sat"] },
    "Delhi": { "region": "Asia and Pacific", "offset": "+05:30", "weekend": ["sun"] },
    "Sydney": { "region": "Asia and Pacific", "offset": "+11:00", "weekend": ["sat", "sun"] }
  },
  "speakers": {
    "Ana": { "place": "São Paulo", "awake": "06:30-23:00", "min_rest_minutes": 660 },
    "Ben": { "place": "Los Angeles", "awake": "08:00-20:00", "min_rest_minutes": 780 },
    "Greta": { "place": "Berlin", "awake": "07:00-23:00", "min_rest_minutes": 660 },
    "Mia": { "place": "Sydney", "awake": "09:00-01:00", "min_rest_minutes": 600 },
    "Ravi": {
      "place": "Delhi",
      "awake": "07:00-21:00",
      "forbidden": ["07:00-09:00"],
      "min_rest_minutes": 660
    }
  },
  "sessions": [
    {
      "title": "Opening keynote", "minutes": 60, "speakers": ["Greta"],
      "audience": { "Los Angeles": 250, "São Paulo": 150, "Berlin": 400, "Cairo": 90, "Delhi": 180, "Sydney": 90 }
    },
    {
      "title": "Coral reefs", "minutes": 90, "speakers": ["Mia", "Ana"],
      "audience": { "Los Angeles": 60, "São Paulo": 80, "Berlin": 70, "Cairo": 40, "Sydney": 80 }
    },
    {
      "title": "Monsoon models", "minutes": 45, "speakers": ["Ravi"],
      "audience": { "Los Angeles": 40, "Berlin": 90, "Cairo": 20, "Delhi": 160, "Sydney": 30 }
    },
    {
      "title": "Open data panel", "minutes": 60, "speakers": ["Ben", "Greta", "Ravi"],
      "audience": { "Los Angeles": 100, "Berlin": 120, "Delhi": 80 }
    },
    {
      "title": "Members' assembly", "minutes": 120, "speakers": ["Ana", "Greta"],
      "audience": { "Los Angeles": 120, "São Paulo": 70, "Berlin": 200, "Cairo": 40, "Delhi": 80, "Sydney": 50 }
    }
  ],
  "slots": [{ "start": "2027-03-26T00:00:00Z", "minutes": 4320, "every": 30 }],
  "tracks": 1
}
