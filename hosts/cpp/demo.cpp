// Sketches a face with breaks in its lines, colors it, and writes demo.ppm. The picture's left half
// is what the artist sees. Its right half is the color layer alone, with the closed gaps in red.
#include <cinttypes>
#include <cstdio>
#include <fstream>

#include "canvas.hpp"

// Draws a curve from `from` to `to` that bends toward `pull`, and gets thinner toward its ends.
static void curve(Canvas &canvas, Spot from, Spot pull, Spot to) {
  Spot last = from;
  for (int step = 1; step <= 40; step++) {
    double t = step / 40.0, u = 1 - t;
    Spot next = {u * u * from.x + 2 * u * t * pull.x + t * t * to.x,
                 u * u * from.y + 2 * u * t * pull.y + t * t * to.y};
    canvas.stroke(last, next, 2 + 8 * t * u, 1.6);
    last = next;
  }
}

static void sketch(Canvas &canvas) {
  const Spot curves[][3] = {
      // The outside of the hair, which is broken at the crown and at the left tip.
      {{236, 40}, {40, 50}, {62, 420}}, {{245, 40}, {440, 50}, {420, 420}},
      {{67, 420}, {80, 330}, {104, 290}}, {{104, 290}, {104, 350}, {122, 400}},
      {{122, 400}, {112, 290}, {140, 190}}, {{420, 420}, {400, 330}, {378, 290}},
      {{378, 290}, {378, 350}, {360, 400}}, {{360, 400}, {370, 290}, {342, 190}},
      // The fringe.
      {{140, 190}, {146, 230}, {165, 262}}, {{165, 262}, {164, 200}, {190, 155}},
      {{191, 162}, {200, 230}, {236, 285}}, {{236, 285}, {222, 220}, {245, 150}},
      {{245, 150}, {255, 210}, {283, 252}}, {{288, 249}, {280, 200}, {296, 160}},
      {{296, 160}, {318, 210}, {320, 262}}, {{320, 262}, {338, 230}, {342, 190}},
      // Strokes in the hair, which leave lanes and stray bits between them.
      {{170, 75}, {110, 140}, {98, 250}}, {{172, 74}, {128, 150}, {101, 243}},
      {{205, 70}, {160, 100}, {148, 170}}, {{204, 74}, {176, 110}, {146, 172}},
      {{280, 68}, {340, 100}, {362, 190}}, {{283, 66}, {322, 115}, {366, 186}},
      {{318, 70}, {345, 130}, {388, 250}}, {{322, 74}, {378, 130}, {386, 246}},
      // The jaw, which stops short of the hair, the eyes and the mouth.
      {{125, 330}, {150, 410}, {237, 438}}, {{244, 438}, {330, 410}, {358, 330}},
      {{158, 305}, {182, 265}, {208, 305}}, {{160, 311}, {184, 345}, {208, 305}},
      {{274, 305}, {300, 265}, {324, 305}}, {{274, 305}, {298, 345}, {322, 312}},
      {{218, 378}, {240, 396}, {264, 378}},
  };
  for (const auto &points : curves) curve(canvas, points[0], points[1], points[2]);
}

static void write_picture(std::ostream &file, const Canvas &art, const Canvas &marks) {
  file << "P6 " << 2 * art.width << " " << art.height << " 255\n";
  // Writes a color on white paper, beneath some ink.
  auto put = [&](uint32_t color, uint32_t ink, int opacity) {
    for (int shift : {16, 8, 0}) {
      int below = color == 0 ? 255 : color >> shift & 255, above = ink >> shift & 255;
      file.put(char((below * (255 - opacity) + above * opacity) / 255));
    }
  };
  for (int y = 0; y < art.height; y++) {
    for (int x = 0; x < art.width; x++) put(art.colors[art.at(x, y)], 0x302030, art.ink[art.at(x, y)]);
    for (int x = 0; x < art.width; x++) put(art.colors[art.at(x, y)], 0xff0000, marks.ink[art.at(x, y)]);
  }
}

int main() {
  Canvas canvas(480, 480), marks(480, 480);
  sketch(canvas);
  canvas.gap = 12;

  auto report = [&](const char *name, const Fill &fill) {
    std::printf("%s: %" PRId64 " pixels changed, gaps closed: %zu\n", name, fill.changed, fill.gaps.size());
    for (auto [from, to] : fill.gaps) {
      marks.stroke({double(from.x), double(from.y)}, {double(to.x), double(to.y)}, 2);
    }
  };

  const uint32_t hair = 0xff6f8fe0, skin = 0xffffe2cc, eyes = 0xff40b090;
  report("hair", canvas.fill(240, 90, hair));
  report("face", canvas.fill(240, 340, skin));
  report("hair again", canvas.fill(240, 90, hair));

  // A drag from one eye to the other crosses the face, and spoils it. One undo takes all that back.
  const Path across_the_eyes = {{183, 305}, {240, 315}, {299, 305}};
  report("a drag across the eyes, then undone", canvas.drag(across_the_eyes, eyes));
  canvas.undo();

  // From here on, only what isn't colored yet is painted.
  canvas.uncolored = 0;
  report("the same drag, keeping colors", canvas.drag(across_the_eyes, eyes));

  // A rough loop around the head fills the pockets in the hair, and leaves the background.
  const Path around_the_head = {{240, 5}, {440, 70}, {470, 460}, {15, 465}, {40, 80}};
  report("a lasso around the head", canvas.lasso(around_the_head, hair));
  report("background", canvas.fill(10, 10, 0xfffff2a8));

  // For print, the hair's color goes past the middle of its lines. It stays out of the face.
  canvas.uncolored.reset();
  canvas.spread = 3;
  report("hair, with a spread of 3", canvas.fill(240, 90, hair));

  std::ofstream file("demo.ppm", std::ios::binary);
  write_picture(file, canvas, marks);
  if (!file.flush()) {
    std::perror("demo.ppm");
    return 1;
  }
}
