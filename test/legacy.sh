#!/bin/sh
# Runs the old Go code's own tests.
set -e

export GOCACHE="$PWD/go-cache"
cd "$(dirname "$0")/.."
go test ./legacy/...
