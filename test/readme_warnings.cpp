// Gives the `print` of README.md's program each way in which three unknowns can reach the ends of
// their grids. test/readme.sh cuts it out of that page, and reads what it prints.
#include "sample_without_main.hpp"

int main() {
  for (int ends = 0; ends < 64; ends++) {
    std::vector<Limit> limits;
    for (int axis = 0; axis < 3; axis++) {
      const int own = ends >> 2 * axis;
      limits.push_back({"unknown", {1, 2}, (own & 1) != 0, (own & 2) != 0});
    }
    print(ends == 0 ? "no end reached" : "some end reached", limits, {});
  }
}
