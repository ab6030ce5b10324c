#!/bin/sh
# Runs the built program, $PROGRAM, in an empty folder.
set -eu

printf 'id,name,confirmed\n1,ANNA VAN DER BERG,\n2,bell hooks,yes\n' > contacts.csv
printf 'id,name,confirmed\n1,Anna van der Berg,\n2,bell hooks,yes\n' > expected.csv
"$PROGRAM" tidy contacts.csv > tidied.csv
diff expected.csv tidied.csv

code=0
"$PROGRAM" tidy missing.csv 2> error || code=$?
test "$code" = 2
grep -q 'no such file or folder' error
