#!/bin/sh
# Tries the built program, $PROGRAM, on real files and streams. It runs in an empty folder.
set -eu

cat > season.json <<'END'
{
  "as_of": "2027-01-07", "topics": ["higgs"], "institutes": [{"name": "CERN"}],
  "talks": [{"name": "EPS", "topic": "higgs", "dates": {"from": "2027-07-12", "to": "2027-07-16"}}],
  "members": [{
    "name": "Ann", "institute": "CERN", "stage": "student", "topics": ["higgs"],
    "available": [{"from": "2027-07-01", "to": "2027-07-31"}]
  }]
}
END

"$PROGRAM" season.json > from_file
grep -qx 'EPS   2027-07-12  Ann      CERN          150  -' from_file
cat season.json | "$PROGRAM" > from_pipe
diff from_file from_pipe

code=0
"$PROGRAM" season.json > /dev/full 2> err || code=$?
[ "$code" = 3 ]
grep -q 'the output is incomplete' err
