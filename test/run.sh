#!/bin/sh
# Runs the built program, $PROGRAM, on a real file and a pipe. It starts in an empty folder.
set -eu

cat > race.csv <<END
Long,start,31,32,finish
Aino,10:00,2:10,5:00,9:45
END

"$PROGRAM" race.csv > report
grep -qF 'Recorded 9:45' report
cat race.csv | "$PROGRAM" | diff report -

code=0
"$PROGRAM" missing.csv 2> error || code=$?
test "$code" = 2
grep -qF 'no such file or folder' error
