#!/bin/sh
# Traces every pattern over lead that was drawn roughly, and round lead that has shifted. Run it from
# the top of the project after changing how borders are traced. It takes a few minutes.
set -u
answer=$(stet eval --for 30m site/src/leadwork/trace/retracing.tests \
  'pattern = Pattern { subject: each(Subject.all), number: each(1..=catalog.patterns_per_subject) }; trace_over_rough_lead(pattern); trace_round_shifted_lead(pattern)')
echo "$answer"

# Cases that end alike are printed together, so there should be just one outcome.
[ "$(echo "$answer" | sed -n 's/.*=> \([^ ]*\).*/\1/p')" = ok ]
