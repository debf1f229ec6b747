#!/bin/sh
# Checks the papers of the apprentice's window for every pattern in the book. Run it from the top of
# the project after changing how papers are made. It takes a few minutes.
set -u
answer=$(stet eval --for 30m site/src/papers/papers.stet \
  'has_good_papers(Pattern { subject: each(Subject.all), number: each(1..=catalog.patterns_per_subject) })')
echo "$answer"

# Cases that end alike are printed together, so there should be just one outcome.
[ "$(echo "$answer" | sed -n 's/.*=> \([^ ]*\).*/\1/p')" = true ]
