#!/bin/sh
# Builds the library, and runs the C++ programs that call it. It runs in the package's folder.
set -eu

out=dist/test
stet build --lib c feasible.stet -o $out
cc -O2 -c $out/feasible_rt.c -o $out/feasible_rt.o
cc -O2 -c $out/feasible_try.c -o $out/feasible_try.o
ar rs $out/libfeasible.a $out/feasible_rt.o $out/feasible_try.o

# Compiles a program, and runs it.
run() {
  program=$out/$(basename "$1" .cpp)
  c++ -std=c++20 -O2 -Wall -Wextra -Werror -Iinclude -I$out "$@" $out/libfeasible.a -pthread -o "$program"
  "$program"
}

run test/header_tests.cpp -frounding-math
run test/float_tests.cpp -frounding-math
run test/accident_tests.cpp -frounding-math

# Prints the block of README.md that's marked with that language.
readme_block() {
  sed -n "/^\`\`\`$1\$/,/^\`\`\`\$/p" README.md | sed '1d;$d'
}

# The example prints just what README.md shows, apart from spaces at the ends of lines.
run examples/accident.cpp >$out/accident.txt
readme_block text >$out/readme.txt
sed 's/ *$//' $out/accident.txt | diff $out/readme.txt -

# Prints the second table of the report in that file, with single spaces.
speed_table() {
  sed '1,/^Speed alone:$/d; s/  */ /g; s/ $//' "$1"
}

# Two of its rows reach an end of the reaction time's grid.
speed_table $out/accident.txt >$out/speed.txt
diff - $out/speed.txt <<'END'
all the evidence 68.00 to 74.50
without skid marks 64.75 to 74.50
without pickup at rest 68.00 to 74.50 (more may fit beyond the grid of reaction, s)
without toolbox at rest 68.00 to 77.25
without drag sled 64.75 to 74.50 (more may fit beyond the grid of reaction, s)
END

# README.md's own program runs too. Its limits are the grid lines just outside
# sqrt(2 * 9.81 * friction * marks), for the frictions and the marks that are left.
readme_block cpp >$out/sample.cpp
run $out/sample.cpp >$out/sample.txt
diff - $out/sample.txt <<'END'
all the evidence: 18.75 to 21.5 m/s
without skid marks: 5 to 45 m/s, or beyond the grid
without drag sled: 12.75 to 24.75 m/s, or beyond the grid
END

# It warns just when some end of some grid is reached.
sed '/^int main/,$d' $out/sample.cpp >$out/sample_without_main.hpp
run test/readme_tests.cpp >$out/warnings.txt
sort -u $out/warnings.txt >$out/distinct.txt
diff - $out/distinct.txt <<'END'
no end reached: 1 to 2 m/s
some end reached: 1 to 2 m/s, or beyond the grid
END

# Runs a copy of the example in which one file has been edited by a sed script.
run_edited() {
  cp examples/*pp $out
  sed "$2" "examples/$1" >"$out/$1"
  run $out/accident.cpp >$out/edited.txt
}

# Prints the notes at the end of each row of that copy's table.
notes() {
  sed -n '2,/^\*/p' $out/edited.txt | sed '$d; s/^[^(]*//'
}

# The report tells of a model that fails, even though the calls run out. Here it lacks a bound for
# a fifth measurement. Withholding then finds nothing to reopen, and makes no call.
run_edited skid.hpp 's/{"drag sled", {0.65, 0.75}},/& {"camera", {60, 80}},/'
notes >$out/notes.txt
diff - $out/notes.txt <<'END'
(regions not asked: 1000001)  (failed calls: 1000000; first: the model returned 4 bounds for 5 measurements)
(regions not asked: 1000001)
(regions not asked: 1000001)
(regions not asked: 1000001)
(regions not asked: 1000001)
(regions not asked: 1000001)
END

# Here the speeds begin at 0, where the formulas throw.
run_edited accident.cpp "s/30, 130, 400/0, 130, 520/; s/1'000'000/20'000/"
notes >$out/notes.txt
head -n 1 $out/notes.txt >$out/first.txt
diff - $out/first.txt <<'END'
(regions not asked: 11071)  (failed calls: 14316; first: the formulas only hold for positive values)
END

# Here the model throws just once, at slow reactions that only withholding reaches.
run_edited skid.hpp '/Range reaction =/a\
  static int slow_calls = 0;\
  if (reaction.low > 2.2 && ++slow_calls == 1) throw std::domain_error("too slow");'
notes >$out/notes.txt
diff - $out/notes.txt <<'END'

(failed calls: 1; first: too slow)



END

# With few calls, the second table says which ends are open, and never counts unasked regions.
run_edited accident.cpp "s/1'000'000/100/"
sed '1,/^Speed alone:$/d' $out/edited.txt >$out/speed.txt
sed -n '1s/^[^(]*//p; /not asked/p' $out/speed.txt >$out/first.txt
echo '(more may fit beyond the grid of reaction, s)  (both ends open)' | diff - $out/first.txt

# Without the drag sled, it's this grid for the friction that stops the speed short of 64.75.
run_edited accident.cpp 's/0.3, 1.0, 280/0.6, 0.8, 80/'
speed_table $out/edited.txt | sed -n '3s/^[^(]*//p; 5p' >$out/speed.txt
diff - $out/speed.txt <<'END'
(more may fit beyond the grid of friction) (more may fit beyond the grid of reaction, s)
without drag sled 65.25 to 74.50 (more may fit beyond the grid of friction)
END

# The first region that these marks exclude has a bound of 18.3024, which has to be seen to miss.
for low in 18.35 18.4 18.31; do
  run_edited skid.hpp "s/{28, 31}/{$low, 31}/"
  grep '^Excluded' $out/edited.txt
done >$out/excluded.txt
diff - $out/excluded.txt <<'END'
Excluded: 30 to 55 km/h at friction 0.65 to 1 leaves 3.53 to 18.31 m of skid marks.
Excluded: 30 to 55 km/h at friction 0.65 to 1 leaves 3.53 to 18.31 m of skid marks.
Excluded: 30 to 55 km/h at friction 0.65 to 1 leaves 3.539 to 18.303 m of skid marks.
END
