#!/bin/sh
# Checks that the programs in README.md do what it says.
. test/building.sh

# Prints the block of README.md that's marked with that language.
readme_block() {
  sed -n "/^\`\`\`$1\$/,/^\`\`\`\$/p" README.md | sed '1d;$d'
}

# The page leaves out the spaces at the ends of lines.
the_example_prints_what_is_shown() {
  run examples/accident.cpp >"$scratch/printed"
  readme_block text >"$scratch/shown"
  sed 's/ *$//' "$scratch/printed" | diff "$scratch/shown" -
}

# Its limits are the grid lines just outside sqrt(2 * 9.81 * friction * marks), for the frictions
# and the marks that are left.
the_pages_program_finds_the_right_speeds() {
  readme_block cpp >"$scratch/sample.cpp"
  run "$scratch/sample.cpp" >"$scratch/printed"
  diff - "$scratch/printed" <<'END'
all the evidence: 18.75 to 21.5 m/s
without skid marks: 5 to 45 m/s, or beyond the grid
without drag sled: 12.75 to 24.75 m/s, or beyond the grid
END
}

the_pages_program_warns_just_when_an_end_of_some_grid_is_reached() {
  readme_block cpp | sed '/^int main/,$d' >"$scratch/sample_without_main.hpp"
  run test/readme_warnings.cpp -I"$scratch" >"$scratch/printed"
  sort -u "$scratch/printed" >"$scratch/distinct"
  diff - "$scratch/distinct" <<'END'
no end reached: 1 to 2 m/s
some end reached: 1 to 2 m/s, or beyond the grid
END
}

check the_example_prints_what_is_shown
check the_pages_program_finds_the_right_speeds
check the_pages_program_warns_just_when_an_end_of_some_grid_is_reached
