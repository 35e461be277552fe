#!/bin/sh
# Checks that the programs in README.md do what it says.
. test/building.sh

# Prints the blocks of README.md that are marked with that language, or just the one of that number.
readme_block() {
  awk -v mark='```'"$1" -v wanted="${2-}" '
    $0 == "```" { is_inside = 0 }
    is_inside && (wanted == "" || wanted == seen) { print }
    $0 == mark { is_inside = 1; seen++ }' README.md
}

# Its limits are the grid lines just outside sqrt(2 * 9.81 * friction * marks), for the frictions
# and the marks that are left.
the_pages_program_prints_what_is_shown() {
  readme_block cpp >"$scratch/sample.cpp"
  run "$scratch/sample.cpp" >"$scratch/printed"
  readme_block text 1 | diff - "$scratch/printed"
}

the_pages_further_lines_run_at_the_end_of_its_main() {
  { readme_block cpp | sed '$d' && readme_block c++ && echo '}'; } >"$scratch/longer.cpp"
  run "$scratch/longer.cpp" >"$scratch/printed"
}

the_pages_program_warns_just_when_an_end_of_some_grid_is_reached() {
  readme_block cpp | sed '/^int main/,$d' >"$scratch/sample_without_main.hpp"
  run test/readme_warnings.cpp -I"$scratch" >"$scratch/printed"
  sort -u "$scratch/printed" >"$scratch/distinct"
  diff - "$scratch/distinct" <<'END'
no end reached: 1 to 2 m/s
some end reached: 1 to 2 m/s, or beyond the grid
END
}

# The page leaves out the spaces at the ends of lines.
the_example_prints_what_is_shown() {
  run examples/accident.cpp >"$scratch/printed"
  readme_block text 2 >"$scratch/shown"
  sed 's/ *$//' "$scratch/printed" | diff "$scratch/shown" -
}

check the_pages_program_prints_what_is_shown
check the_pages_further_lines_run_at_the_end_of_its_main
check the_pages_program_warns_just_when_an_end_of_some_grid_is_reached
check the_example_prints_what_is_shown
