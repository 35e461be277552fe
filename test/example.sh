#!/bin/sh
# Reads the whole reports that the example prints, as it is and with small edits.
. test/building.sh

# Runs a copy of the example in which one file has been edited by a sed script. The functions below
# read the report that it prints.
run_edited() {
  cp examples/*pp "$scratch"
  sed "$2" "examples/$1" >"$scratch/$1"
  run "$scratch/accident.cpp" >"$scratch/report"
}

first_table() { sed -n '2,/^\*/p' "$scratch/report" | sed '$d'; }
excluded_line() { sed -n '/^Excluded/p' "$scratch/report"; }
speed_table() { sed '1,/^Speed alone:$/d' "$scratch/report"; }

# These tidy the rows that they're given.
notes() { sed 's/^[^(]*//'; }
single_spaced() { sed 's/  */ /g; s/ $//'; }
up_to_the_speed() { single_spaced | sed 's/\( to [^ ]*\).*/\1/'; }

# Fails unless its input is just these lines.
is_just() {
  printf '%s\n' "$@" >"$scratch/expected"
  diff "$scratch/expected" -
}

two_speed_rows_warn_of_the_reaction_times_grid() {
  run examples/accident.cpp >"$scratch/report"
  speed_table | single_spaced | is_just \
    'all the evidence 68.00 to 74.50' \
    'without skid marks 64.75 to 74.50' \
    'without pickup at rest 68.00 to 74.50 (more may fit beyond the grid of reaction, s)' \
    'without toolbox at rest 68.00 to 77.25' \
    'without drag sled 64.75 to 74.50 (more may fit beyond the grid of reaction, s)'
}

# Without the drag sled, it's this grid for the friction that stops the speed short of 64.75.
a_speed_row_warns_of_a_friction_grid_that_cuts_it_short() {
  run_edited accident.cpp 's/0.3, 1.0, 280/0.6, 0.8, 80/'
  speed_table | single_spaced | sed -n 3p | notes | is_just \
    '(more may fit beyond the grid of friction) (more may fit beyond the grid of reaction, s)'
  speed_table | single_spaced | sed -n 5p | is_just \
    'without drag sled 65.25 to 74.50 (more may fit beyond the grid of friction)'
}

with_few_calls_speed_rows_tell_of_open_ends_and_not_of_unasked_regions() {
  run_edited accident.cpp "s/1'000'000/100/"
  speed_table | sed -n '1p; /not asked/p' | notes | is_just \
    '(more may fit beyond the grid of reaction, s)  (both ends open)'
}

# The model lacks a bound for a fifth measurement. Withholding then finds nothing to reopen, and
# makes no call.
a_failing_model_is_reported_even_though_the_calls_run_out() {
  run_edited skid.hpp 's/{"drag sled", {0.65, 0.75}},/& {"camera", {60, 80}},/'
  unasked='(regions not asked: 1000001)'
  failed='(failed calls: 1000000; first: the model returned 4 bounds for 5 measurements)'
  first_table | notes | is_just \
    "$unasked  $failed" "$unasked" "$unasked" "$unasked" "$unasked" "$unasked"
}

# The speeds begin at 0, where the formulas throw.
a_row_gives_the_message_that_the_model_threw() {
  run_edited accident.cpp "s/30, 130, 400/0, 130, 520/; s/1'000'000/20'000/"
  failed='(failed calls: 14316; first: the formulas only hold for positive values)'
  first_table | sed -n 1p | notes | is_just "(regions not asked: 11071)  $failed"
}

# The model throws just once, at slow reactions that only withholding reaches.
a_failed_call_is_noted_on_its_own_row_alone() {
  run_edited skid.hpp '/Range reaction =/a\
  static int slow_calls = 0;\
  if (reaction.low > 2.2 && ++slow_calls == 1) throw std::domain_error("too slow");'
  first_table | notes | is_just '' '(failed calls: 1; first: too slow)' '' '' ''
}

# The first region that these marks exclude has a bound of 18.3024.
the_excluded_line_is_seen_to_miss_the_marks() {
  marks_from() {
    run_edited skid.hpp "s/{28, 31}/{$1, 31}/"
    excluded_line |
      is_just "Excluded: 30 to 55 km/h at friction 0.65 to 1 leaves $2 m of skid marks."
  }
  marks_from 18.35 '3.53 to 18.31'
  marks_from 18.4 '3.53 to 18.31'
  marks_from 18.31 '3.539 to 18.303'
}

marks_that_are_too_long_leave_only_the_row_without_them() {
  run_edited skid.hpp 's/{28, 31}/{60, 70}/'
  for table in first_table speed_table; do
    $table | up_to_the_speed | is_just \
      'all the evidence nothing on the grid fits' \
      'without skid marks 64.75 to 74.50' \
      'without pickup at rest nothing on the grid fits' \
      'without toolbox at rest nothing on the grid fits' \
      'without drag sled nothing on the grid fits'
  done
  excluded_line | is_just \
    'Excluded: 30 to 80 km/h at friction 0.65 to 1 leaves 3.5 to 38.8 m of skid marks.'
}

marks_that_exclude_nothing_get_no_excluded_line() {
  run_edited skid.hpp 's/{28, 31}/{0, 1000}/'
  for table in first_table speed_table; do
    $table | sed -n 1p | up_to_the_speed | is_just 'all the evidence 64.75 to 74.50'
  done
  [ -z "$(excluded_line)" ]
}

check two_speed_rows_warn_of_the_reaction_times_grid
check a_speed_row_warns_of_a_friction_grid_that_cuts_it_short
check with_few_calls_speed_rows_tell_of_open_ends_and_not_of_unasked_regions
check a_failing_model_is_reported_even_though_the_calls_run_out
check a_row_gives_the_message_that_the_model_threw
check a_failed_call_is_noted_on_its_own_row_alone
check the_excluded_line_is_seen_to_miss_the_marks
check marks_that_are_too_long_leave_only_the_row_without_them
check marks_that_exclude_nothing_get_no_excluded_line
