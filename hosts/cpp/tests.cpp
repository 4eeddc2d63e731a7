// Tests the library as a C++ program sees it.
#include <cstring>
#include <thread>

#include "canvas.hpp"
#include "check.hpp"

constexpr uint32_t red = 0xffff0000, blue = 0xff0000ff;

// Two rooms, with a wall at x = 50 that has a break around y = 30.
static Canvas two_rooms() {
  Canvas canvas(100, 60);
  canvas.gap = 5;
  canvas.stroke({50, 0}, {50, 26}, 4);
  canvas.stroke({50, 34}, {50, 59}, 4);
  return canvas;
}

static void fills_one_room_and_keeps_the_ink() {
  Canvas canvas = two_rooms();
  canvas.fill(10, 10, red);
  for (int y = 0; y < 60; y++) {
    for (int x = 0; x < 50; x++) CHECK(canvas.colors[canvas.at(x, y)] == red);
    for (int x = 51; x < 100; x++) CHECK(canvas.colors[canvas.at(x, y)] == 0);
  }
  CHECK(canvas.ink == two_rooms().ink);
}

static void reports_the_gap() {
  auto gaps = two_rooms().fill(10, 10, red).gaps;
  CHECK(gaps.size() == 1);
  CHECK(gaps[0].from.x == 50 && gaps[0].from.y == 29 && gaps[0].to.x == 50 && gaps[0].to.y == 31);
}

// A triangle with a sharp tip, drawn with a soft pen and turned to each angle.
static void leaves_no_white_in_a_soft_tip() {
  for (int degrees = 0; degrees < 360; degrees += 3) {
    double cos = std::cos(degrees * M_PI / 180), sin = std::sin(degrees * M_PI / 180);
    auto turned = [&](double x, double y) { return Spot{100 + x * cos - y * sin, 100 + x * sin + y * cos}; };
    Canvas canvas(200, 200);
    canvas.stroke(turned(-80, 0), turned(80, 14), 3, 2);
    canvas.stroke(turned(-80, 0), turned(80, -14), 3, 2);
    canvas.stroke(turned(80, 14), turned(80, -14), 3, 2);
    CHECK(canvas.fill(int(turned(60, 0).x), int(turned(60, 0).y), red).gaps.empty());

    for (int y = 0; y < 200; y++) {
      for (int x = 0; x < 200; x++) {
        double along = (x - 100) * cos + (y - 100) * sin, across = (y - 100) * cos - (x - 100) * sin;
        bool is_inside = along < 80 && std::abs(across) < (along + 80) * 14 / 160;
        bool is_painted = canvas.colors[canvas.at(x, y)] == red;
        if (canvas.ink[canvas.at(x, y)] < 192) CHECK(is_painted == is_inside);
      }
    }
  }
}

static void a_repeated_click_leaves_nothing_to_undo() {
  Canvas canvas = two_rooms();
  canvas.fill(10, 10, red);
  auto once = canvas.colors;
  CHECK(canvas.fill(90, 10, blue).changed > 0);
  CHECK(canvas.fill(90, 10, blue).changed == 0);
  CHECK(canvas.undo() && canvas.colors == once);
  CHECK(canvas.undo() && canvas.colors == two_rooms().colors);
  CHECK(!canvas.undo());
}

static void paints_only_the_selection() {
  Canvas canvas = two_rooms();
  canvas.selection.resize(canvas.ink.size());
  canvas.selection[canvas.at(3, 4)] = 1;
  canvas.selection[canvas.at(90, 4)] = 255;
  CHECK(canvas.fill(10, 10, red).changed == 1);
  CHECK(std::count(canvas.colors.begin(), canvas.colors.end(), red) == 1);
  CHECK(canvas.colors[canvas.at(3, 4)] == red);
}

static void keeps_the_colors_that_are_there() {
  Canvas canvas = two_rooms();
  canvas.colors[canvas.at(3, 4)] = blue;
  auto before = canvas.colors;
  canvas.uncolored = 0;
  CHECK(canvas.fill(10, 10, red).changed == two_rooms().fill(10, 10, red).changed - 1);
  CHECK(canvas.colors[canvas.at(3, 4)] == blue);
  CHECK(canvas.undo() && canvas.colors == before);
}

static void a_gesture_is_one_step_to_undo() {
  Canvas canvas = two_rooms();
  const Path around = {{-5, -5}, {105, -5}, {105, 65}, {-5, 65}}, across = {{10, 10}, {200, 10}};
  Fill both = canvas.lasso(around, red);
  CHECK(both.changed == 100 * 60 && both.gaps.empty());
  auto lassoed = canvas.colors;
  CHECK(canvas.lasso(around, red).changed == 0);
  CHECK(canvas.lasso({{5, 5}, {30, 5}, {30, 30}}, blue).changed == 0);
  CHECK(canvas.drag(across, blue).changed == 100 * 60);
  CHECK(canvas.drag(across, blue).changed == 0);
  CHECK(canvas.undo() && canvas.colors == lassoed);
  CHECK(canvas.undo() && canvas.colors == two_rooms().colors);
  CHECK(!canvas.undo() && canvas.ink == two_rooms().ink);
}

static void a_gesture_keeps_colors_and_the_selection() {
  Canvas canvas = two_rooms();
  int64_t left_room = canvas.fill(10, 10, red).changed;
  canvas.uncolored = 0;
  canvas.selection.assign(canvas.ink.size(), 255);
  canvas.selection[canvas.at(90, 10)] = 0;
  CHECK(canvas.drag({{10, 10}, {90, 10}}, blue).changed == 100 * 60 - left_room - 1);
  CHECK(std::count(canvas.colors.begin(), canvas.colors.end(), red) == left_room);
  CHECK(canvas.colors[canvas.at(90, 10)] == 0);
}

static void refuses_a_gesture_with_no_points_or_a_far_one() {
  for (const Path &points : {Path{}, Path{{10, 10}, {bucket_max_coordinate + 1, 0}}}) {
    try {
      two_rooms().drag(points, red);
      CHECK(false);
    } catch (const Refused &refused) {
      CHECK(refused.problem == (points.empty() ? bucket_Problem_no_points : bucket_Problem_point_too_far));
    }
  }
}

// A caller from before colors could be kept, which sets the fields that it knows one by one.
static void an_older_caller_paints_over_colors() {
  Canvas canvas = two_rooms();
  canvas.colors[0] = blue;
  bucket_Paint paint;
  std::memset(&paint, 1, sizeof paint);
  auto &[color, selection] = paint;
  color = red;
  selection.is_some = false;

  bucket_Ink ink = canvas.ink_layer();
  bucket_Click click = {10, 10, canvas.gap, bucket_usual_tuck};
  bucket_RegionOrProblem found = bucket_Region_find(&ink, &click);
  CHECK(found.kind == bucket_RegionOrProblem_ok);
  bucket_IntOrProblem painted = bucket_Region_paint(&found.ok, canvas.color_layer(), canvas.width, &paint);
  CHECK(painted.kind == bucket_IntOrProblem_ok && painted.ok == two_rooms().fill(10, 10, red).changed);
  CHECK(canvas.colors[0] == red);
  bucket_drop_Region(&found.ok);
}

// Two rooms, with solid ink between them in columns 19 to 26.
static Canvas thick_wall() {
  Canvas canvas(46, 20);
  canvas.gap = 6;
  for (int y = 0; y < 20; y++) std::fill_n(&canvas.ink[canvas.at(19, y)], 8, 255);
  return canvas;
}

static void a_spread_is_undone_with_its_fill() {
  for (bool is_keeping : {false, true}) {
    Canvas canvas = thick_wall();
    canvas.spread = 3;
    CHECK(canvas.fill(5, 5, red).changed == 520);
    auto red_alone = canvas.colors;
    if (is_keeping) canvas.uncolored = 0;

    const int64_t changed = is_keeping ? 400 : 520;
    CHECK(canvas.fill(40, 5, blue).changed == changed);
    CHECK(canvas.undo() && canvas.colors == red_alone);
    CHECK(canvas.drag({{40, 5}, {30, 5}}, blue).changed == changed);
    CHECK(canvas.undo() && canvas.colors == red_alone);
    CHECK(canvas.lasso({{27, 0}, {45, 0}, {45, 19}, {27, 19}}, blue).changed == changed);
    CHECK(canvas.undo() && canvas.colors == red_alone);
    CHECK(canvas.undo() && canvas.colors == thick_wall().colors && canvas.ink == thick_wall().ink);
  }
}

// A caller from before the spread, which sets the fields that it knows one by one.
static void an_older_caller_gets_no_spread() {
  Canvas canvas = thick_wall();
  bucket_Ink ink = canvas.ink_layer();
  bucket_Paint paint = canvas.paint(red);
  bucket_Click click;
  std::memset(&click, 1, sizeof click);
  auto &[x, y, gap, tuck] = click;
  x = y = 5, gap = 6, tuck = bucket_usual_tuck;
  auto filled = bucket_fill(&ink, &click, canvas.color_layer(), canvas.width, &paint);
  CHECK(filled.kind == bucket_FilledOrProblem_ok && filled.ok.changed == 460);
  bucket_drop_Filled(&filled.ok);

  bucket_Point point = {40, 5};
  bucket_Gesture drag = {bucket_Tool_drag, {&point, 1}, gap, tuck};
  auto found = bucket_Region_find_gesture(&ink, &drag);
  CHECK(found.kind == bucket_RegionOrProblem_ok && bucket_Region_bounds(&found.ok).left == 23);
  bucket_drop_Region(&found.ok);
}

static void refuses_a_click_on_ink() {
  try {
    two_rooms().fill(50, 10, red);
    CHECK(false);
  } catch (const Refused &refused) {
    CHECK(refused.problem == bucket_Problem_on_ink);
  }
}

// Fills in one call, which reports a stop and doesn't end the process.
static bucket_TryStatus try_fill(Canvas &canvas, bucket_Ink ink, size_t memory_limit = 0) {
  bucket_Heap heap = {};
  heap.limit = memory_limit;
  bucket_Click click = {10, 10, canvas.gap, bucket_usual_tuck};
  bucket_Paint paint = canvas.paint(red);
  bucket_TryStatus status =
      bucket_TRY(&heap, bucket_fill(&ink, &click, canvas.color_layer(), canvas.width, &paint));
  bucket_free_heap(&heap);
  return status;
}

static void reads_the_alpha_of_an_rgba_layer() {
  Canvas plain = two_rooms(), canvas = two_rooms();
  std::vector<uint8_t> rgba;
  for (uint8_t opacity : canvas.ink) rgba.insert(rgba.end(), {200, 100, 0, opacity});
  bucket_Ink ink = canvas.ink_layer();
  ink.opacity = {{rgba.data() + 3, rgba.size() - 3}, 4, 400};
  CHECK(try_fill(canvas, ink) == bucket_RETURNED);
  plain.fill(10, 10, red);
  CHECK(canvas.colors == plain.colors);
}

static void never_paints_on_the_ink_layer() {
  Canvas canvas = two_rooms();
  bucket_Ink ink = canvas.ink_layer();
  ink.opacity = {{reinterpret_cast<uint8_t *>(canvas.colors.data()), canvas.colors.size() * 4}, 4, 400};
  CHECK(try_fill(canvas, ink) == bucket_PANICKED);
  CHECK(canvas.colors == two_rooms().colors);
}

static void a_gesture_never_paints_on_the_ink_layer() {
  Canvas canvas = two_rooms();
  bucket_Ink ink = canvas.ink_layer();
  ink.opacity = {{reinterpret_cast<uint8_t *>(canvas.colors.data()), canvas.colors.size() * 4}, 4, 400};
  bucket_Point point = {10, 10};
  bucket_Gesture gesture = {bucket_Tool_drag, {&point, 1}, canvas.gap, bucket_usual_tuck};
  bucket_Paint paint = canvas.paint(red);
  bucket_Heap heap = {};
  CHECK(bucket_TRY(&heap, bucket_fill_gesture(&ink, &gesture, canvas.color_layer(), 100, &paint, {})) ==
        bucket_PANICKED);
  bucket_free_heap(&heap);
  CHECK(canvas.colors == two_rooms().colors);
}

static void paints_nothing_if_memory_runs_out() {
  Canvas canvas = two_rooms();
  size_t limit = 500;
  for (; try_fill(canvas, canvas.ink_layer(), limit) == bucket_OUT_OF_MEMORY; limit += 500) {
    CHECK(canvas.colors == two_rooms().colors);
  }
  CHECK(limit > 500 && canvas.colors[0] == red);
}

static void threads_can_fill_at_the_same_time() {
  Canvas expected = two_rooms();
  expected.fill(10, 10, red);
  std::vector<std::thread> threads;
  for (int i = 0; i < 4; i++) {
    threads.emplace_back([&] {
      Canvas canvas = two_rooms();
      for (int round = 0; round < 100; round++) {
        canvas.fill(10, 10, red);
        CHECK(canvas.colors == expected.colors && canvas.undo());
      }
    });
  }
  for (auto &thread : threads) thread.join();
}

int main() {
  fills_one_room_and_keeps_the_ink();
  reports_the_gap();
  leaves_no_white_in_a_soft_tip();
  a_repeated_click_leaves_nothing_to_undo();
  paints_only_the_selection();
  keeps_the_colors_that_are_there();
  a_gesture_is_one_step_to_undo();
  a_gesture_keeps_colors_and_the_selection();
  refuses_a_gesture_with_no_points_or_a_far_one();
  an_older_caller_paints_over_colors();
  a_spread_is_undone_with_its_fill();
  an_older_caller_gets_no_spread();
  refuses_a_click_on_ink();
  reads_the_alpha_of_an_rgba_layer();
  never_paints_on_the_ink_layer();
  a_gesture_never_paints_on_the_ink_layer();
  paints_nothing_if_memory_runs_out();
  threads_can_fill_at_the_same_time();
}
