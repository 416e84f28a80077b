{
  "start": "2027-01-08T23:00:00Z",
  "sections": ["West", "Bridge", "Main", "Loop", "East"],
  "links": [
    {"from": "West", "to": "Bridge"},
    {"from": "Bridge", "to": "Main"},
    {"from": "Bridge", "to": "Loop"},
    {"from": "Main", "to": "East"},
    {"from": "Loop", "to": "East"}
  ],
  "sites": [
    {"name": "bridge works", "sections": ["Bridge", "Main"]},
    {"name": "loop works", "sections": ["Loop"]}
  ]
}
