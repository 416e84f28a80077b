# Quiet Track Window Finder

A library for Go that rebuilds train movements from a stream of signaling steps, and reports when
whole work sites were really free of traffic. It's under construction: see SPEC.md and NOTES.md.
