#!/bin/sh
# Builds the library, and runs the tests of its Go callers. It starts in the project's folder.
set -eu

stet build --lib c joiner.stet -o hosts/go/built
cd hosts/go
go vet ./...
go test -race -count=1 ./...
