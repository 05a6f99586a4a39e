#!/bin/sh
# Fills a season to its quota of matches, which takes over a minute. Build the program first.
set -e
project=$(cd "$(dirname "$0")/.." && pwd)
folder=$(mktemp -d)
trap 'rm -rf "$folder"' EXIT
cd "$folder"
export PROGRAM="${PROGRAM:-$project/tmp/main}" PORT="${PORT:-8123}"
URL="http://127.0.0.1:$PORT" "$project/test/large_season.py" --full
