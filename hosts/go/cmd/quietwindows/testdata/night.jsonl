{"at": "2027-01-08T23:10:00Z", "kind": "enter", "label": "1A01", "section": "West"}
{"at": "2027-01-08T23:11:00Z", "kind": "step", "label": "1A01", "from": "West", "to": "Bridge"}
{"at": "2027-01-08T23:12:00Z", "kind": "step", "label": "1A01", "from": "Bridge", "to": "Main"}
{"at": "2027-01-08T23:18:00Z", "kind": "relabel", "label": "1A01", "section": "Main", "newLabel": "5A01"}
{"at": "2027-01-08T23:20:00Z", "kind": "step", "label": "5A01", "from": "Main", "to": "East"}
{"at": "2027-01-08T23:21:00Z", "kind": "leave", "label": "5A01", "section": "East"}
{"at": "2027-01-09T00:00:00Z", "kind": "heartbeat"}
{"at": "2027-01-09T01:00:00Z", "kind": "heartbeat"}
{"at": "2027-01-09T01:40:00Z", "kind": "enter", "label": "6F22", "section": "West"}
{"at": "2027-01-09T01:42:00Z", "kind": "step", "label": "6F22", "from": "West", "to": "Bridge"}
{"at": "2027-01-09T01:50:00Z", "kind": "leave", "label": "6F22", "section": "East"}
{"at": "2027-01-09T02:30:00Z", "kind": "heartbeat"}
{"at": "2027-01-09T04:00:00Z", "kind": "heartbeat"}
{"at": "2027-01-09T05:00:00Z", "kind": "heartbeat"}
{"at": "2027-01-09T05:30:00Z", "kind": "enter", "label": "2B02", "section": "West"}
{"at": "2027-01-09T05:31:00Z", "kind": "step", "label": "2B02", "from": "West", "to": "Bridge"}
{"at": "2027-01-09T05:32:00Z", "kind": "step", "label": "2B02", "from": "Bridge", "to": "Main"}
{"at": "2027-01-09T05:33:00Z", "kind": "step", "label": "2B02", "from": "Main", "to": "East"}
{"at": "2027-01-09T05:34:00Z", "kind": "leave", "label": "2B02", "section": "East"}
{"at": "2027-01-09T06:00:00Z", "kind": "vacant", "section": "Loop"}
