#!/bin/sh
# Runs checks on all 297 patterns, where the tests try only a few. Run it from the top of the project,
# with the names of the checks that you want, or with none for all seven. Each takes a few minutes.
set -u

# Evaluates a line of Stet in a file of tests, once for each `pattern`.
on_every_pattern() {
  answer=$(stet eval --for 30m "site/src/$1" 'import /site/src/testing/book { whole_book }' \
    "pattern = each(whole_book()); $2")
  echo "$answer"

  # Cases that end alike are printed together, so there should be just one outcome.
  [ "$(echo "$answer" | sed -n 's/.*=> \([^ ]*\).*/\1/p')" = ok ]
}

# The comments say after what kind of change each is worth running.
check() {
  case $1 in
    apprentice) # A design, a limit or the apprentice.
      on_every_pattern apprentice/attempt.stet 'expect_solved(pattern)' ;;
    mending) # The apprentice or Trace.
      on_every_pattern apprentice/mending.tests 'take_over(pattern, each(0..4))' ;;
    crossing) # Draw or pegging.
      on_every_pattern leadwork/draw/crossing.tests 'draw_fans_on(pattern, 20)' ;;
    going-over) # Draw, pegging or snapping.
      on_every_pattern leadwork/draw/dragging.tests 'go_over_lines_on(pattern, 20)' ;;
    hidden-borders) # A design or Trace.
      on_every_pattern leadwork/trace/hidden_borders.stet 'trace_what_shows(pattern, each(0..4))' ;;
    retracing) # Trace.
      on_every_pattern leadwork/trace/retracing.tests \
        'trace_over_rough_lead(pattern); trace_round_shifted_lead(pattern)' ;;
    papers) # The papers.
      on_every_pattern papers/papers.stet 'check_papers_of(pattern)' ;;
    *)
      echo "There's no check named $1." >&2
      return 1 ;;
  esac
}

[ $# -gt 0 ] || set -- apprentice mending crossing going-over hidden-borders retracing papers
status=0
for name; do
  if check "$name"; then echo "$name: passed"; else echo "$name: FAILED"; status=1; fi
done
exit $status
