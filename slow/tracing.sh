#!/bin/sh
# Traces every pattern by hand, in four orders, until no border shows. Run it from the top of the
# project after changing a design, or how borders are traced. It takes a minute or two.
set -u
answer=$(stet eval --for 30m site/src/leadwork/trace/hidden_borders.tests \
  'trace_what_shows(Pattern { subject: each(Subject.all), number: each(1..=catalog.patterns_per_subject) }, each(0..4))')
echo "$answer"

# Cases that end alike are printed together, so there should be just one outcome.
[ "$(echo "$answer" | sed -n 's/.*=> \([^ ]*\).*/\1/p')" = ok ]
