#!/bin/sh
# Checks the built program's command line, with no terminal. --help ends the program from inside
# main, so main.tests can't try it.
set -ex

"$PROGRAM" --help < /dev/null > usage
head -n 1 usage | grep -q '^usage: last-chair-down'

code=0
"$PROGRAM" --fast < /dev/null > output 2> errors || code=$?
test "$code" = 2
test ! -s output
grep -q 'unknown option --fast' errors
