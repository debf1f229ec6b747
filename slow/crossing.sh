#!/bin/sh
# Draws 20 fans of lines across every traced pattern, and checks that no line moves older lead. Run it
# from the top of the project after changing how lead is laid. It takes a few minutes.
set -u
answer=$(stet eval --for 30m site/src/leadwork/draw/crossing.tests \
  'draw_fans_on(Pattern { subject: each(Subject.all), number: each(1..=catalog.patterns_per_subject) }, 20)')
echo "$answer"

# Cases that end alike are printed together, so there should be just one outcome.
[ "$(echo "$answer" | sed -n 's/.*=> \([^ ]*\).*/\1/p')" = ok ]
