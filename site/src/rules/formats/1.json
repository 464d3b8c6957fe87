{
  "format": "counseling-practice-coder/1",
  "session": {
    "id": "week-1",
    "title": "Week 1",
    "created": "1970-01-01T00:00:00.000Z",
    "recording": { "name": "a.mp4", "length": 20000 },
    "observers": [
      { "id": 1, "name": "Ann", "record": { "taps": [{ "at": 10000, "code": "open" }] } },
      { "id": 2, "name": "Bo", "record": { "taps": [{ "at": 10000, "code": "closed" }] } }
    ],
    "tolerance": 3000,
    "notes": [{ "span": { "from": 7, "to": 8 }, "text": "Hm.", "is_talked_over": true }]
  }
}
