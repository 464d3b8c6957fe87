{
  "format": "counseling-practice-coder/5",
  "session": {
    "id": "week-1",
    "title": "Week 1",
    "created": "1970-01-01T00:00:00.000Z",
    "recording": { "name": "a.mp4", "length": 20000, "size": 900 },
    "observers": [
      {
        "id": 1,
        "name": "Ann",
        "record": { "taps": [{ "at": 10000, "code": "open" }] },
        "past": {
          "taps": {
            "seen": [{ "sitting": "a", "count": 1 }, { "sitting": "b", "count": 1 }],
            "latest": [{ "sitting": "b", "count": 1 }]
          },
          "name": {
            "seen": [{ "sitting": "a", "count": 1 }],
            "latest": [{ "sitting": "a", "count": 1 }]
          },
          "rival_names": [],
          "is_partial": false
        },
        "gaps": [{ "at": 5, "place": 0 }],
        "moves": [{ "sitting": "a", "by": -4000 }]
      },
      {
        "id": 2,
        "name": "Bo",
        "record": { "taps": [{ "at": 10000, "code": "closed" }] },
        "past": {
          "taps": {
            "seen": [{ "sitting": "c", "count": 1 }],
            "latest": [{ "sitting": "c", "count": 1 }]
          },
          "name": {
            "seen": [{ "sitting": "c", "count": 1 }],
            "latest": [{ "sitting": "c", "count": 1 }]
          },
          "rival_names": [],
          "is_partial": false
        },
        "gaps": [],
        "moves": []
      }
    ],
    "tolerance": 3000,
    "notes": [
      {
        "span": { "from": 7, "to": 8 },
        "text": "Hm.",
        "is_talked_over": true,
        "past": {
          "seen": [{ "sitting": "a", "count": 1 }],
          "latest": [{ "sitting": "a", "count": 1 }]
        }
      }
    ],
    "decisions": [
      {
        "id": "here 0",
        "first": [{ "sitting": "b", "count": 1 }],
        "second": [{ "sitting": "c", "count": 1 }],
        "subject": {
          "row": {
            "matched": [{ "at": 10000, "code": "open" }, { "at": 10000, "code": "closed" }]
          },
          "first_place": 0,
          "second_place": 0
        },
        "choice": { "label": "advice" },
        "replaces": []
      },
      {
        "id": "here 1",
        "first": [{ "sitting": "b", "count": 1 }],
        "second": [{ "sitting": "c", "count": 1 }],
        "subject": {
          "row": {
            "matched": [{ "at": 10000, "code": "open" }, { "at": 10000, "code": "closed" }]
          },
          "first_place": 0,
          "second_place": 0
        },
        "choice": "taken_back",
        "replaces": ["here 0"]
      }
    ]
  }
}
