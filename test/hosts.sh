#!/bin/sh
# Runs the C++ tests.
. test/building.sh

for subject in header float accident; do
  echo "$subject"
  run "test/${subject}_tests.cpp" -frounding-math
done
