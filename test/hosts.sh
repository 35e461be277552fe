#!/bin/sh
# Runs the C++ tests, which have a file for each subject.
. test/building.sh

# Most of the time goes on compiling, so they run side by side. A failure names its file and line.
jobs=
for tests in test/*_tests.cpp; do
  run "$tests" -frounding-math &
  jobs="$jobs $!"
done

status=0
for job in $jobs; do wait "$job" || status=1; done
exit $status
