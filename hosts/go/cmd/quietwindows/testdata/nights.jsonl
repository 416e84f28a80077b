{"at": "2027-01-09T00:20:00Z", "kind": "enter", "label": "T", "section": "B"}
{"at": "2027-01-09T00:30:00Z", "kind": "leave", "label": "T", "section": "B"}
{"at": "2027-01-09T04:05:00Z", "kind": "enter", "label": "U", "section": "B"}
{"at": "2027-01-09T04:15:00Z", "kind": "leave", "label": "U", "section": "B"}
{"at": "2027-01-09T07:20:00Z", "kind": "heartbeat"}
connection lost
{"at": "2027-01-09T07:40:00Z", "kind": "heartbeat"}
{"at": "2027-01-09T10:00:00Z", "kind": "vacant", "section": "B"}
