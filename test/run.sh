#!/bin/sh
# Tries the built program's command line.
set -e

"$PROGRAM" --help | grep -q usage

code=0
"$PROGRAM" call missing.csv --state state --listen "127.0.0.1:$PORT" 2> err || code=$?
test "$code" = 2
grep -q 'no such file or folder' err

code=0
"$PROGRAM" starts --state unused > out 2> err || code=$?
test "$code" = 2
test ! -s out
test ! -e unused
