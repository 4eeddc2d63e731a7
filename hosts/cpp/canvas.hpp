// A small paint program's side of the job: it owns the layers and the undo history, and asks the
// library to fill.
#pragma once

#include <algorithm>
#include <cmath>
#include <cstdint>
#include <memory>
#include <optional>
#include <stdexcept>
#include <vector>

#include "bucket.h"

struct Refused : std::runtime_error {
  explicit Refused(bucket_Problem why) : std::runtime_error("the fill was refused"), problem(why) {}
  bucket_Problem problem;
};

struct Fill {
  int64_t changed;
  std::vector<bucket_Gap> gaps;
};

struct Spot {
  double x, y;
};

using Path = std::vector<bucket_Point>;

class Canvas {
 public:
  const int width, height;
  std::vector<uint8_t> ink;        // The opacity of each pixel.
  std::vector<uint32_t> colors;    // 0xAARRGGBB.
  std::vector<uint8_t> selection;  // Empty if there's no selection.
  uint32_t gap = 8;                // The tool's setting, in pixels.
  uint32_t spread = 0;             // How many pixels further the color goes, for print.

  // To keep the colors that are there, set this to the value that means "not colored yet".
  std::optional<uint32_t> uncolored;

  Canvas(int w, int h) : width(w), height(h), ink(size_t(w) * h), colors(ink.size()) {}

  size_t at(int64_t x, int64_t y) const { return size_t(y) * width + x; }

  // Draws a straight line of ink, whose edge fades out over `softness` pixels.
  void stroke(Spot from, Spot to, double thickness, double softness = 1) {
    double dx = to.x - from.x, dy = to.y - from.y, reach = (thickness + softness) / 2;
    int left = std::max(0, int(std::min(from.x, to.x) - reach));
    int top = std::max(0, int(std::min(from.y, to.y) - reach));
    int right = std::min(width - 1, int(std::max(from.x, to.x) + reach));
    int bottom = std::min(height - 1, int(std::max(from.y, to.y) + reach));
    double length_squared = std::max(dx * dx + dy * dy, 1e-9);
    for (int y = top; y <= bottom; y++) {
      for (int x = left; x <= right; x++) {
        double along = std::clamp(((x - from.x) * dx + (y - from.y) * dy) / length_squared, 0.0, 1.0);
        double away = std::hypot(x - from.x - along * dx, y - from.y - along * dy);
        auto opacity = uint8_t(255 * std::clamp((reach - away) / softness, 0.0, 1.0));
        ink[at(x, y)] = std::max(ink[at(x, y)], opacity);
      }
    }
  }

  bucket_Ink ink_layer() const { return {width, height, plane(ink), bucket_usual_tolerance}; }
  bucket_MutableU32Slice color_layer() { return {colors.data(), colors.size()}; }
  bucket_Paint paint(uint32_t color) const { return {color, {!selection.empty(), plane(selection)}}; }

  // Fills at a point as one step of the undo history. Throws Refused if the click is on ink, say.
  Fill fill(int x, int y, uint32_t color) {
    bucket_Ink lines = ink_layer();
    bucket_Click click = {x, y, gap, bucket_usual_tuck};
    return paint_region(bucket_Region_find_spreading(&lines, &click, spread), color);
  }

  // Fills each area that's wholly inside a loop, as one step of the undo history.
  Fill lasso(const Path &points, uint32_t color) { return fill_gesture(bucket_Tool_lasso, points, color); }

  // Fills each area that a stroke touches, as one step of the undo history.
  Fill drag(const Path &points, uint32_t color) { return fill_gesture(bucket_Tool_drag, points, color); }

  // Takes back the last fill that changed something. Returns false if there's none.
  bool undo() {
    if (history.empty()) return false;
    auto [bounds, saved] = std::move(history.back());
    history.pop_back();
    int64_t row_size = bounds.right - bounds.left;
    for (int64_t y = bounds.top; y < bounds.bottom; y++) {
      std::copy_n(&saved[(y - bounds.top) * row_size], row_size, &colors[at(bounds.left, y)]);
    }
    return true;
  }

 private:
  struct Patch {
    bucket_Rect bounds;
    std::vector<uint32_t> colors;
  };

  std::vector<Patch> history;

  Fill fill_gesture(bucket_Tool tool, const Path &points, uint32_t color) {
    bucket_Ink lines = ink_layer();
    bucket_Gesture gesture = {tool, {points.data(), points.size()}, gap, bucket_usual_tuck};
    return paint_region(bucket_Region_find_gesture_spreading(&lines, &gesture, spread), color);
  }

  // Saves what's beneath a region that was just found, paints it, and frees it.
  Fill paint_region(bucket_RegionOrProblem found, uint32_t color) {
    if (found.kind != bucket_RegionOrProblem_ok) throw Refused(found.failed);
    std::unique_ptr<bucket_Region, void (*)(bucket_Region *)> region(&found.ok, bucket_drop_Region);

    Patch before = save(bucket_Region_bounds(region.get()));
    bucket_Paint with = paint(color);
    bucket_U32OrNone blank = {uncolored.has_value(), uncolored.value_or(0)};
    bucket_IntOrProblem painted = bucket_Region_paint_keeping(region.get(), color_layer(), width, &with, blank);
    if (painted.kind != bucket_IntOrProblem_ok) throw Refused(painted.failed);
    if (painted.ok > 0) history.push_back(std::move(before));

    bucket_GapSlice gaps = bucket_Region_gaps(region.get());
    return {painted.ok, {gaps.data, gaps.data + gaps.size}};
  }

  bucket_Plane plane(const std::vector<uint8_t> &bytes) const {
    return {{bytes.data(), bytes.size()}, 1, uint32_t(width)};
  }

  Patch save(bucket_Rect bounds) const {
    Patch patch = {bounds, {}};
    patch.colors.reserve((bounds.right - bounds.left) * (bounds.bottom - bounds.top));
    for (int64_t y = bounds.top; y < bounds.bottom; y++) {
      const uint32_t *row = &colors[at(0, y)];
      patch.colors.insert(patch.colors.end(), row + bounds.left, row + bounds.right);
    }
    return patch;
  }
};
