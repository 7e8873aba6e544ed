#!/bin/bash
# Takes more marks off with one UNSKIP than would fit in the store's usual limit on a change.
# Run it from the project's top, after `stet build`.
set -e
project=$PWD
folder=$(mktemp -d)
trap 'rm -r "$folder"' EXIT
cd "$folder"
PROGRAM=$project/tmp/main PORT=${PORT:-7071} "$project/test/marks.py" 400000
