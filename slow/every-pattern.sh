#!/bin/sh
# Checks that the apprentice finds a sound leading for every pattern in the book. Run it from the
# top of the project after changing a design, a limit or the apprentice. It takes a few minutes.
set -u
answer=$(stet eval --for 30m site/src/apprentice/attempt.stet \
  'expect_solved(Pattern { subject: each(Subject.all), number: each(1..=catalog.patterns_per_subject) })')
echo "$answer"

# Cases that end alike are printed together, so there should be just one outcome.
[ "$(echo "$answer" | sed -n 's/.*=> \([^ ]*\).*/\1/p')" = ok ]
