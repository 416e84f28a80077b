{
  "start": "2027-01-09T00:00:00Z",
  "sections": ["A", "B", "C", "D"],
  "links": [{"from": "A", "to": "B"}, {"from": "B", "to": "C"}, {"from": "C", "to": "D"}],
  "sites": [{"name": "B", "sections": ["B"]}],
  "nights": [{"start": "2027-01-09T00:00:00Z", "end": "2027-01-09T01:40:00Z"}],
  "reminders": ["BLOK", "T3"]
}
