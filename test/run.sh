#!/bin/sh
# Runs the built program, $PROGRAM, on the made-up contact list. It runs in an empty folder.
set -eu
sample=$(dirname "$0")/../sample

"$PROGRAM" report "$sample/contacts.csv" --exceptions "$sample/exceptions.txt" > report.txt
diff "$sample/report.txt" report.txt

"$PROGRAM" tidy "$sample/contacts.csv" --exceptions "$sample/exceptions.txt" > once.csv
grep -qx '7,"Annika van der Meulen",,Dunmow' once.csv
grep -qx '19,juno weaver,yes,Jarrow' once.csv
"$PROGRAM" tidy once.csv --exceptions "$sample/exceptions.txt" > twice.csv
cmp once.csv twice.csv

"$PROGRAM" duplicates "$sample/contacts.csv" --decisions "$sample/decisions.csv" > duplicates.csv
grep -qx '4,11,Tessa Marsh-Lind,,Frome' duplicates.csv
test "$(grep -ci weaver duplicates.csv)" = 0

code=0
"$PROGRAM" tidy missing.csv 2> error || code=$?
test "$code" = 2
grep -q 'no such file or folder' error
