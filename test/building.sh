# Builds the library, and the C++ programs that call it. Each script in this folder reads this file
# first, from the package's folder, and gets a build of its own.
set -eu

out=dist/test/$(basename "$0" .sh)
rm -rf "$out"
stet build --lib c feasible.stet -o "$out"
cc -O2 -c "$out/feasible_rt.c" -o "$out/feasible_rt.o"
cc -O2 -c "$out/feasible_try.c" -o "$out/feasible_try.o"
ar rs "$out/libfeasible.a" "$out/feasible_rt.o" "$out/feasible_try.o"

# Compiles a program, with any further flags, and runs it.
run() {
  program=$out/$(basename "$1" .cpp)
  c++ -std=c++20 -O2 -Wall -Wextra -Werror -Iinclude -I"$out" "$@" "$out/libfeasible.a" -pthread \
    -o "$program"
  "$program"
}

# Runs the function of that name, with an empty folder of its own in $scratch. The script stops at
# the first that fails, so that's the last name printed.
check() {
  echo "$1"
  scratch=$out/$1
  mkdir "$scratch"
  "$1"
}
