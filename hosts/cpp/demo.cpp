// Sketches a face with breaks in its lines, colors it, and writes demo.ppm. The picture's left half
// is what the artist sees. Its right half is the color layer alone, with the closed gaps in red.
#include <cinttypes>
#include <cstdio>
#include <fstream>

#include "canvas.hpp"

// Draws a curve from `from` to `to` that bends toward `pull`, and gets thinner toward its ends.
static void curve(Canvas &canvas, Spot from, Spot pull, Spot to) {
  Spot last = from;
  for (int step = 1; step <= 40; step++) {
    double t = step / 40.0, u = 1 - t;
    Spot next = {u * u * from.x + 2 * u * t * pull.x + t * t * to.x,
                 u * u * from.y + 2 * u * t * pull.y + t * t * to.y};
    canvas.stroke(last, next, 2 + 8 * t * u, 1.6);
    last = next;
  }
}

static void sketch(Canvas &canvas) {
  const Spot curves[][3] = {
      // The outside of the hair, which is broken at the crown and at the left tip.
      {{236, 40}, {40, 50}, {62, 420}}, {{245, 40}, {440, 50}, {420, 420}},
      {{67, 420}, {80, 330}, {104, 290}}, {{104, 290}, {104, 350}, {122, 400}},
      {{122, 400}, {112, 290}, {140, 190}}, {{420, 420}, {400, 330}, {378, 290}},
      {{378, 290}, {378, 350}, {360, 400}}, {{360, 400}, {370, 290}, {342, 190}},
      // The fringe.
      {{140, 190}, {146, 230}, {165, 262}}, {{165, 262}, {164, 200}, {190, 155}},
      {{191, 162}, {200, 230}, {236, 285}}, {{236, 285}, {222, 220}, {245, 150}},
      {{245, 150}, {255, 210}, {283, 252}}, {{288, 249}, {280, 200}, {296, 160}},
      {{296, 160}, {318, 210}, {320, 262}}, {{320, 262}, {338, 230}, {342, 190}},
      // The jaw, which stops short of the hair, the eyes and the mouth.
      {{125, 330}, {150, 410}, {237, 438}}, {{244, 438}, {330, 410}, {358, 330}},
      {{158, 305}, {182, 265}, {208, 305}}, {{160, 311}, {184, 345}, {208, 305}},
      {{274, 305}, {300, 265}, {324, 305}}, {{274, 305}, {298, 345}, {322, 312}},
      {{218, 378}, {240, 396}, {264, 378}},
  };
  for (const auto &points : curves) curve(canvas, points[0], points[1], points[2]);
}

static void write_picture(std::ostream &file, const Canvas &art, const Canvas &marks) {
  file << "P6 " << 2 * art.width << " " << art.height << " 255\n";
  // Writes a color on white paper, beneath some ink.
  auto put = [&](uint32_t color, uint32_t ink, int opacity) {
    for (int shift : {16, 8, 0}) {
      int below = color == 0 ? 255 : color >> shift & 255, above = ink >> shift & 255;
      file.put(char((below * (255 - opacity) + above * opacity) / 255));
    }
  };
  for (int y = 0; y < art.height; y++) {
    for (int x = 0; x < art.width; x++) put(art.colors[art.at(x, y)], 0x302030, art.ink[art.at(x, y)]);
    for (int x = 0; x < art.width; x++) put(art.colors[art.at(x, y)], 0xff0000, marks.ink[art.at(x, y)]);
  }
}

int main() {
  Canvas canvas(480, 480), marks(480, 480);
  sketch(canvas);
  canvas.gap = 12;

  const struct {
    const char *name;
    int x, y;
    uint32_t color;
  } clicks[] = {
      {"hair", 240, 90, 0xff6f8fe0},      {"face", 240, 340, 0xffffe2cc},
      {"left eye", 183, 305, 0xff40b090}, {"right eye", 299, 305, 0xff40b090},
      {"background", 10, 10, 0xfffff2a8}, {"hair again", 240, 90, 0xff6f8fe0},
  };
  for (const auto &click : clicks) {
    Fill fill = canvas.fill(click.x, click.y, click.color);
    std::printf("%s: %" PRId64 " pixels changed, gaps closed: %zu\n", click.name, fill.changed, fill.gaps.size());
    for (auto [from, to] : fill.gaps) {
      marks.stroke({double(from.x), double(from.y)}, {double(to.x), double(to.y)}, 2);
    }
  }

  std::ofstream file("demo.ppm", std::ios::binary);
  write_picture(file, canvas, marks);
  if (!file.flush()) {
    std::perror("demo.ppm");
    return 1;
  }
}
