#!/bin/sh
# Spoils every traced pattern in four ways, and has the apprentice take over. Run it from the top of the
# project after changing the apprentice, or how borders are traced. It takes a few minutes.
set -u
answer=$(stet eval --for 30m site/src/apprentice/mending.tests \
  'take_over(Pattern { subject: each(Subject.all), number: each(1..=catalog.patterns_per_subject) }, each(0..4))')
echo "$answer"

# Cases that end alike are printed together, so there should be just one outcome.
[ "$(echo "$answer" | sed -n 's/.*=> \([^ ]*\).*/\1/p')" = ok ]
