#!/bin/sh
# Adds the library to another project, as its users do, and calls it. It runs in an empty folder.
set -eu

library=$(cd "$(dirname "$0")/.." && pwd)
mkdir caller
cd caller
stet new . tool empty
stet add "$library" committee/conference_talks

cp "$library/examples/season.json" src/
cat > src/main.stet <<'END'
import committee/conference_talks { Season }
import json

const example: [u8] = embed "season.json"

fn main() {
  season = json.decode_strict<Season>(example)
  Console.print(conference_talks.describe(season, conference_talks.assign(season)).tables())
}
END

stet run > printed
grep -qx 'Filled 3 of 4 talks.' printed
