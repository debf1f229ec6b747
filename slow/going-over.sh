#!/bin/sh
# Draws 20 lines across every traced pattern, and goes over each in several ways. Run it from the top
# of the project after changing how lead is laid, or how the pointer snaps. It takes a minute or two.
set -u
answer=$(stet eval --for 30m site/src/leadwork/draw/dragging.tests \
  'go_over_lines_on(Pattern { subject: each(Subject.all), number: each(1..=catalog.patterns_per_subject) }, 20)')
echo "$answer"

# Cases that end alike are printed together, so there should be just one outcome.
[ "$(echo "$answer" | sed -n 's/.*=> \([^ ]*\).*/\1/p')" = ok ]
