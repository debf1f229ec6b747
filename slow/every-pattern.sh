#!/bin/sh
# Checks that the apprentice finds a sound leading for every pattern in the book. Run it from the
# top of the project after changing a design, a limit or the apprentice. It takes a few minutes.
set -eu
answer=$(stet eval --for 30m site/src/apprentice/attempt.stet 'unsolved()')
echo "$answer"
[ "${answer##* }" = "[]" ]
