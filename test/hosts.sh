#!/bin/sh
set -e
# Builds the library for Go, and runs the Go tests. It runs in the package's folder.

stet build --lib c quiettrack.stet -o hosts/go/lib
cd hosts/go
go vet ./...
go test -count=1 ./...
