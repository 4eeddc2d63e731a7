// Fills A4 pages at 600 dpi and a long strip, checks what was painted, and prints each fill's processor time.
#include <ctime>
#include <random>

#include "canvas.hpp"
#include "check.hpp"

constexpr int width = 4961, height = 7016;
constexpr uint32_t red = 0xffff0000;

struct Timed {
  int64_t changed;
  size_t gaps;
  double seconds;
};

// Clears the canvas's colors, times a call that fills them, and prints a line about it.
template <typename Call>
static Timed timed(const char *name, Canvas &canvas, uint32_t gap, uint32_t spread, Call call) {
  std::fill(canvas.colors.begin(), canvas.colors.end(), 0);
  bucket_Ink ink = canvas.ink_layer();
  bucket_Paint paint = canvas.paint(red);
  std::clock_t start = std::clock();
  bucket_FilledOrProblem filled = call(&ink, &paint);
  double seconds = double(std::clock() - start) / CLOCKS_PER_SEC;
  CHECK(filled.kind == bucket_FilledOrProblem_ok);

  Timed result = {filled.ok.changed, filled.ok.gaps.size, seconds};
  bucket_drop_Filled(&filled.ok);
  std::printf("%-22s gap %10u, spread %10u: %5.0f ms, %8lld pixels, %zu gaps\n", name, gap, spread,
              1000 * seconds, (long long)result.changed, result.gaps);
  return result;
}

// A click with the usual tuck.
static Timed timed_click(const char *name, Canvas &canvas, int x, int y, uint32_t gap) {
  bucket_Click click = {x, y, gap, bucket_usual_tuck};
  return timed(name, canvas, gap, 0, [&](auto ink, auto paint) {
    return bucket_fill(ink, &click, canvas.color_layer(), canvas.width, paint);
  });
}

// A gesture with no tuck, which has to take under 10 s and close no gaps. With no spread it keeps colors, so
// that that's timed too. Returns how many pixels changed.
static int64_t timed_gesture(const char *name, Canvas &canvas, bucket_Tool tool, const Path &points, uint32_t gap,
                             std::optional<uint32_t> spread = {}) {
  bucket_Gesture gesture = {tool, {points.data(), points.size()}, gap, 0};
  Timed result = timed(name, canvas, gap, spread.value_or(0), [&](auto ink, auto paint) {
    auto colors = canvas.color_layer();
    return spread ? bucket_fill_gesture_spreading(ink, &gesture, *spread, colors, canvas.width, paint, {})
                  : bucket_fill_gesture(ink, &gesture, colors, canvas.width, paint, {true, 0});
  });
  CHECK(result.seconds < 10 && result.gaps == 0);
  return result.changed;
}

// 20 by 30 square cells in the middle of the page, with a break of 10 pixels in every side.
static void broken_cells() {
  Canvas canvas(width, height);
  for (int row = 0; row <= 30; row++) {
    for (int column = 0; column <= 20; column++) {
      double x = 500 + 200 * column, y = 500 + 200 * row;
      canvas.stroke({column > 0 ? x - 93 : x, y}, {column < 20 ? x + 92 : x, y}, 5);
      canvas.stroke({x, row > 0 ? y - 93 : y}, {x, row < 30 ? y + 92 : y}, 5);
    }
  }

  // Color may go beneath the outer lines, so this only counts paper.
  auto painted_in_grid = [&] {
    int64_t count = 0;
    for (int y = 501; y < 6500; y++) {
      for (size_t at = canvas.at(501, y); at < canvas.at(4500, y); at++) {
        count += canvas.colors[at] == red && canvas.ink[at] <= bucket_usual_tolerance;
      }
    }
    return count;
  };

  Timed cell = timed_click("one cell", canvas, 2000, 3000, 20);
  CHECK(cell.gaps == 4 && 199 * 199 <= cell.changed && cell.changed <= 201 * 201);
  CHECK(timed_click("around the cells", canvas, 100, 100, 20).gaps == 100 && painted_in_grid() == 0);
  CHECK(timed_click("around the cells", canvas, 100, 100, 150).gaps == 100 && painted_in_grid() == 0);
  CHECK(timed_click("through every break", canvas, 100, 100, 10).changed == int64_t(width) * height);
  CHECK(timed_click("no room for the ball", canvas, 2000, 3000, UINT32_MAX).gaps == 4);
}

// A line across the page, with a break of 1200 pixels.
static void wide_break() {
  Canvas canvas(width, height);
  for (int x = 0; x < width; x++) canvas.ink[canvas.at(x, 3500)] = 2000 <= x && x < 3200 ? 0 : 255;
  Timed half = timed_click("up to a wide break", canvas, 2500, 1500, 1201);
  CHECK(half.gaps == 1 && half.changed >= int64_t(width) * 3500);
  CHECK(std::count(canvas.colors.begin() + canvas.at(0, 3501), canvas.colors.end(), red) == 0);
  CHECK(timed_click("through a wide break", canvas, 2500, 1500, 1200).changed == int64_t(width) * height);
}

static void scribbles() {
  Canvas canvas(width, height);
  std::mt19937 random(1);
  for (int i = 0; i < 8000; i++) {
    Spot from = {500.0 + random() % 4000, 500.0 + random() % 6000};
    canvas.stroke(from, {from.x + random() % 200 - 100, from.y + random() % 200 - 100}, 5, 2);
  }
  for (uint32_t gap : {0, 20, 60}) CHECK(timed_click("around scribbles", canvas, 100, 100, gap).changed > 0);
}

static void screentone() {
  Canvas canvas(width, height);
  for (int y = 1000; y < 3000; y++) {
    for (int x = 0; x < width; x++) canvas.ink[canvas.at(x, y)] = x % 10 < 4 && y % 10 < 4 ? 255 : 0;
  }
  CHECK(timed_click("through screentone", canvas, 100, 100, 4).changed == int64_t(width) * height);
  timed_click("up to screentone", canvas, 100, 100, 20);
  CHECK(canvas.colors[canvas.at(100, 999)] == red && canvas.colors[canvas.at(100, 3000)] == 0);
}

// A panel with a thin border, which is shaded all over.
static void shaded_panel() {
  Canvas canvas(width, height);
  for (int y = 500; y < 6500; y++) {
    for (int x = 500; x < 4500; x++) {
      canvas.ink[canvas.at(x, y)] = x < 502 || x >= 4498 || y < 502 || y >= 6498 ? 230 : 90;
    }
  }
  CHECK(timed_click("around a shaded panel", canvas, 100, 100, 20).changed ==
        int64_t(width) * height - 3998 * 5998 + 4);
}

// A comb of 140 hairs, each 3,600 pixels long. It narrows from 16 pixels at its open root to under 2.
static void slender_tips() {
  Canvas canvas(width, height);
  int64_t paper = 0;
  for (int y = 0; y < height; y++) {
    for (int x = 0; x < width; x++) {
      double off_middle = std::abs(y % 50 - 12 - x / 200.0);
      bool is_paper = x < 100 || (y < 7000 && x < 3700 && off_middle < 8 - (x - 100) / 500.0);
      canvas.ink[canvas.at(x, y)] = is_paper ? 0 : 255;
      paper += is_paper;
    }
  }

  for (uint32_t gap : {3, 6, 12}) {
    CHECK(timed_click("into slender tips", canvas, 50, 50, gap).gaps == 0);
    int64_t painted = 0;
    for (size_t at = 0; at < canvas.ink.size(); at++) painted += canvas.ink[at] == 0 && canvas.colors[at] == red;
    CHECK(painted == paper);
  }
}

// A scrolling comic, with a broken line down its margin.
static void long_strip() {
  Canvas canvas(800, 100000);
  for (int y = 0; y < canvas.height; y++) canvas.ink[canvas.at(10, y)] = y % 500 < 6 ? 0 : 255;
  CHECK(timed_click("a long strip", canvas, 400, 0, 20).gaps == 200);
}

// 14,100 cells, with ink in every fiftieth row and column.
static void many_cells() {
  Canvas canvas(width, height);
  for (int y = 0; y < height; y++) {
    for (int x = 0; x < width; x++) canvas.ink[canvas.at(x, y)] = x % 50 == 0 || y % 50 == 0 ? 255 : 0;
  }

  const int64_t every_cell = 33419375;
  const Path page = {{0, 0}, {4960, 0}, {4960, 7015}, {0, 7015}};
  CHECK(timed_gesture("a lasso of every cell", canvas, bucket_Tool_lasso, page, 6) == every_cell);

  // 4,000 points, as far above the page and below it as they may be.
  Path zigzag;
  for (int i = 0; i < 4000; i++) {
    zigzag.push_back({i * width / 4000, i % 2 == 0 ? bucket_max_coordinate : -bucket_max_coordinate});
  }
  CHECK(timed_gesture("a drag over every cell", canvas, bucket_Tool_drag, zigzag, 6) == every_cell);
  CHECK(timed_gesture("a lasso that cuts each", canvas, bucket_Tool_lasso, zigzag, 6) == 0);

  // A diamond of 4,000 points, which has the cells whose four corners it has.
  Path diamond;
  for (int i = 0; i < 4000; i++) {
    int side = i / 1000, out = 2 * (i % 1000), in = 2000 - out;
    const bucket_Point steps[] = {{in, out}, {-out, in}, {-in, -out}, {out, -in}};
    diamond.push_back({2500 + steps[side].x, 3500 + steps[side].y});
  }
  int64_t cells = 4 * (39 * 40 / 2);
  CHECK(timed_gesture("a lasso of some cells", canvas, bucket_Tool_lasso, diamond, 20) == cells * 49 * 49);
}

// Cells of 40 by 40 pixels, between lines that are 10 thick.
static void spreads_under_thick_lines() {
  Canvas canvas(width, height);
  for (int y = 0; y < height; y++) {
    for (int x = 0; x < width; x++) canvas.ink[canvas.at(x, y)] = x % 50 < 10 || y % 50 < 10 ? 255 : 0;
  }

  const Path page = {{0, 0}, {4960, 0}, {4960, 7015}, {0, 7015}};
  const int64_t paper = 22205366, all = int64_t(width) * height;
  CHECK(timed_gesture("every cell", canvas, bucket_Tool_lasso, page, 6, 0) == paper);
  CHECK(timed_gesture("every cell", canvas, bucket_Tool_lasso, page, 6, 3) == 29114947);
  CHECK(timed_gesture("every cell", canvas, bucket_Tool_lasso, page, 6, UINT32_MAX) == all);

  // One cell's spread takes all the ink, and leaves the other cells but for the slivers in the last column.
  const int64_t slivers = 140 * 40 + 6;
  for (uint32_t spread : {5000u, UINT32_MAX}) {
    CHECK(timed_gesture("one cell", canvas, bucket_Tool_drag, {{2525, 3525}}, 6, spread) ==
          all - paper + 40 * 40 + slivers);
  }
}

// Solid ink, with one bare pixel in its corner.
static void spreads_along_a_strip(int across, int down) {
  Canvas canvas(across, down);
  std::fill(canvas.ink.begin() + 1, canvas.ink.end(), 255);
  CHECK(timed_gesture("a strip", canvas, bucket_Tool_drag, {{0, 0}}, 6, 300000) == 10 * 300000 + 1);
  CHECK(timed_gesture("a strip", canvas, bucket_Tool_drag, {{0, 0}}, 6, UINT32_MAX) == int64_t(across) * down);
}

// The processor time that it takes to fill all of a blank canvas.
static double seconds_to_fill(int across, int down, uint32_t gap) {
  Canvas canvas(across, down);
  canvas.gap = gap;
  std::clock_t start = std::clock();
  CHECK(canvas.fill(across / 2, down / 2, red).changed == int64_t(across) * down);
  return double(std::clock() - start) / CLOCKS_PER_SEC;
}

// A click's time depends on how many pixels there are, and not on the canvas's shape.
static void strips_take_no_longer_than_a_square() {
  double limit = 8 * seconds_to_fill(2000, 2000, UINT32_MAX);
  for (uint32_t gap : {0u, 10u, 11u, 200000u, 400000u, UINT32_MAX}) {
    CHECK(seconds_to_fill(10, 400000, gap) < limit);
    CHECK(seconds_to_fill(400000, 10, gap) < limit);
  }
}

int main() {
  broken_cells();
  wide_break();
  scribbles();
  screentone();
  shaded_panel();
  slender_tips();
  long_strip();
  many_cells();
  spreads_under_thick_lines();
  spreads_along_a_strip(10, 400000);
  spreads_along_a_strip(400000, 10);
  strips_take_no_longer_than_a_square();
}
