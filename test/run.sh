#!/bin/sh
# Runs the built program, $PROGRAM, on a real file and a pipe. It starts in an empty folder.
set -eu

cat > race.csv <<END
Long,start,31,32,finish
Aino,10:00,2:10,5:00,9:45
END

"$PROGRAM" race.csv > report
grep -qF 'Recorded 9:45' report
cat race.csv | "$PROGRAM" | diff report -

code=0
"$PROGRAM" missing.csv 2> error || code=$?
test "$code" = 2
grep -qF 'no such file or folder' error

# Every character of Windows-1252 prints as it does from UTF-8.
python3 - <<'END'
name = bytes(range(0x80, 0x100)).decode("cp1252", "ignore")
for encoding in "cp1252", "utf-8":
    with open(encoding, "w", encoding=encoding) as file:
        file.write(f"A;start;finish\n{name};;9.45\n")
END
"$PROGRAM" utf-8 > report
"$PROGRAM" cp1252 | diff report -
