// The letters are built from strokes that overlap or just touch, so any seam would show. Round
// strokes are a little thicker than straight ones, as in most fonts, so stems have to be matched.
#include "sample_font.h"

#include <math.h>

#include "font_writer.h"

enum {
  STEM = 170, ROUND_STEM = 180, BAR = 150, OVER = 24,
  X_HEIGHT = 1080, CAP = 1460, ASCENDER = 1540, DESCENDER = -440,
  // Where round letters end.
  LOW = -OVER, HIGH = X_HEIGHT + OVER, ROUND_CAP = CAP + OVER,
  ACCENT = 1250, SAME = 4096,
};

enum {
  DOTLESS_I = 0x131, GRAVE = 0x300, ACUTE, CIRCUMFLEX, TILDE, DOT = 0x307, DIERESIS, RING = 0x30A,
  CARON = 0x30C, CEDILLA = 0x327,
};

// Letters are drawn from x = 0, and moved right by this.
static int bearing;

static void glyph(uint32_t code_point, int left_bearing, int width, int right_bearing) {
  glyph_begin(code_point, left_bearing + width + right_bearing);
  bearing = left_bearing;
}

static void band(int bottom_left, int bottom, int top_left, int top, int width) {
  move_to(bearing + bottom_left, bottom);
  line_to(bearing + bottom_left + width, bottom);
  line_to(bearing + top_left + width, top);
  line_to(bearing + top_left, top);
  line_to(bearing + bottom_left, bottom);
}

static void stem(int left, int bottom, int top) { band(left, bottom, left, top, STEM); }
static void bar(int left, int right, int bottom) { band(left, bottom, left, bottom + BAR, right - left); }

// A diagonal stroke, given by the middles of its ends.
static void slant(int bottom_x, int bottom, int top_x, int top) {
  int width = (int)(BAR * 1.04 * hypot(top_x - bottom_x, top - bottom) / (top - bottom));
  band(bottom_x - width / 2, bottom, top_x - width / 2, top, width);
}

typedef struct { int left, bottom, right, top; } Oval;
typedef struct { int x, y; } Point;

static double radians(double degrees) { return degrees * acos(-1) / 180; }

static Point on_oval(Oval oval, double degrees, double scale) {
  double x = oval.left + oval.right + (oval.right - oval.left) * scale * cos(radians(degrees));
  double y = oval.bottom + oval.top + (oval.top - oval.bottom) * scale * sin(radians(degrees));
  return (Point){bearing + (int)floor(x / 2 + 0.6), (int)floor(y / 2 + 0.6)};
}

// Follows an oval either way round, with a curve for each eighth. The angles can't be negative.
static void follow(Oval oval, int from, int to) {
  while (from != to) {
    int next = from < to ? (int)fmin(from / 45 * 45 + 45, to) : (int)fmax((from - 1) / 45 * 45, to);
    Point control = on_oval(oval, (from + next) / 2.0, 1 / cos(radians((next - from) / 2.0)));
    Point end = on_oval(oval, next, 1);
    curve_to(control.x, control.y, end.x, end.y);
    from = next;
  }
}

static void whole_oval(Oval oval, int from, int to) {
  Point start = on_oval(oval, from, 1);
  move_to(start.x, start.y);
  follow(oval, from, to);
}

static Oval inset(Oval oval, int sides, int ends) {
  return (Oval){oval.left + sides, oval.bottom + ends, oval.right - sides, oval.top - ends};
}

static void ring(int left, int bottom, int right, int top, int thickness) {
  Oval outer = {left, bottom, right, top};
  whole_oval(outer, 0, 360);
  whole_oval(inset(outer, thickness, thickness - (STEM - BAR)), 360, 0);
}

// Part of a ring, counterclockwise from one angle to another.
static void arc(int left, int bottom, int right, int top, int from, int to) {
  Oval outer = {left, bottom, right, top}, inner = inset(outer, STEM, BAR);
  Point start = on_oval(outer, from, 1), turn = on_oval(inner, to, 1);
  move_to(start.x, start.y);
  follow(outer, from, to);
  line_to(turn.x, turn.y);
  follow(inner, to, from);
  line_to(start.x, start.y);
}

static void dot(int x, int bottom) { whole_oval((Oval){x - 105, bottom, x + 105, bottom + 210}, 0, 360); }

// The shoulder and right leg of an n.
static void arch(int left, int right) {
  arc(left, HIGH - 840, right, HIGH, 0, 180);
  stem(right - STEM, 0, HIGH - 420);
}

// The bowl of a P, whose bars begin at x = 0.
static void bowl(int bottom, int right, int top) {
  int radius = (top - bottom) / 2;
  arc(right - 2 * radius, bottom, right, top, 270, 450);
  bar(0, right - radius, bottom);
  bar(0, right - radius, top - BAR);
}

static void s_curve(int width, int top) {
  int waist = top / 2 - BAR / 2;
  arc(20, waist, width - 20, top, 25, 270);
  arc(0, LOW, width, waist + BAR, 205, 450);
}

static void punctuation(void) {
  glyph(' ', 0, 560, 0);
  glyph('!', 170, 210, 170); dot(105, LOW); stem(20, 440, CAP);
  glyph(',', 90, 280, 150); slant(70, -240, 200, 190);
  glyph('-', 110, 520, 110); bar(0, 520, 480);
  glyph('.', 140, 210, 140); dot(105, LOW);
}

static void capitals(void) {
  glyph('A', 40, 1260, 40); slant(85, 0, 630, CAP); slant(1175, 0, 630, CAP); bar(280, 980, 400);
  glyph('B', 180, 940, 110); stem(0, 0, CAP); bowl(0, 940, 830); bowl(680, 860, CAP);
  glyph('C', 110, 1200, 90); arc(0, LOW, 1400, ROUND_CAP, 45, 315);
  glyph('D', 180, 1160, 110); stem(0, 0, CAP); bowl(0, 1160, CAP);
  glyph('E', 180, 850, 120); stem(0, 0, CAP); bar(0, 850, 0); bar(0, 800, 680); bar(0, 850, CAP - BAR);
  glyph('H', 180, 1080, 180); stem(0, 0, CAP); stem(910, 0, CAP); bar(0, 1080, 680);
  glyph('L', 180, 820, 70); stem(0, 0, CAP); bar(0, 820, 0);
  glyph('N', 180, 1120, 180); stem(0, 0, CAP); stem(950, 0, CAP); slant(1028, 0, 92, CAP);
  glyph('O', 110, 1400, 110); ring(0, LOW, 1400, ROUND_CAP, ROUND_STEM);
  glyph('P', 180, 900, 80); stem(0, 0, CAP); bowl(560, 900, CAP);
  glyph('S', 110, 900, 110); s_curve(900, ROUND_CAP);
  glyph('T', 50, 1070, 50); stem(450, 0, CAP); bar(0, 1070, CAP - BAR);
}

static void small_letters(void) {
  glyph('a', 110, 820, 150); arc(30, HIGH - 720, 820, HIGH, 0, 155); stem(650, 0, HIGH - 360);
  ring(0, LOW, 820, 660, STEM);
  glyph('b', 160, 960, 100); stem(0, 0, ASCENDER); ring(0, LOW, 960, HIGH, STEM);
  glyph('c', 100, 850, 80); arc(0, LOW, 980, HIGH, 42, 318);
  glyph('d', 100, 960, 160); stem(790, 0, ASCENDER); ring(0, LOW, 960, HIGH, STEM);
  glyph('e', 100, 960, 100); arc(0, LOW, 960, HIGH, 355, 685); bar(80, 880, 492);
  glyph('f', 60, 620, 30); stem(170, 0, 1220); arc(170, 876, 830, ASCENDER + OVER, 65, 180);
  bar(0, 600, X_HEIGHT - BAR);
  glyph('g', 100, 960, 160); ring(0, LOW, 960, HIGH, STEM); stem(790, -44, X_HEIGHT);
  arc(20, DESCENDER - OVER, 960, 376, 205, 360);
  glyph('h', 160, 860, 150); stem(0, 0, ASCENDER); arch(0, 860);
  glyph('j', -90, 420, 160); stem(250, -164, X_HEIGHT); dot(335, 1300);
  arc(-180, DESCENDER - OVER, 420, 136, 250, 360);
  glyph('k', 160, 840, 30); stem(0, 0, ASCENDER); slant(125, 400, 690, X_HEIGHT); slant(740, 0, 290, 600);
  glyph('l', 160, STEM, 160); stem(0, 0, ASCENDER);
  glyph('m', 160, 1410, 150); stem(0, 0, X_HEIGHT); arch(0, 790); arch(620, 1410);
  glyph('n', 160, 860, 150); stem(0, 0, X_HEIGHT); arch(0, 860);
  glyph('o', 100, 1020, 100); ring(0, LOW, 1020, HIGH, ROUND_STEM);
  glyph('p', 160, 960, 100); stem(0, DESCENDER, X_HEIGHT); ring(0, LOW, 960, HIGH, STEM);
  glyph('q', 100, 960, 160); stem(790, DESCENDER, X_HEIGHT); ring(0, LOW, 960, HIGH, STEM);
  glyph('r', 160, 600, 40); stem(0, 0, X_HEIGHT); arc(0, HIGH - 900, 860, HIGH, 66, 180);
  glyph('s', 100, 740, 100); s_curve(740, HIGH);
  glyph('t', 60, 620, 70); stem(170, 286, 1380); arc(170, LOW, 770, 596, 180, 300);
  bar(0, 600, X_HEIGHT - BAR);
  glyph('u', 150, 860, 160); stem(0, 396, X_HEIGHT); arc(0, LOW, 860, 816, 180, 360); stem(690, 0, X_HEIGHT);
  glyph('v', 40, 960, 40); slant(480, 0, 85, X_HEIGHT); slant(480, 0, 875, X_HEIGHT);
  glyph('w', 50, 1460, 50); slant(400, 0, 80, X_HEIGHT); slant(400, 0, 730, X_HEIGHT);
  slant(1060, 0, 730, X_HEIGHT); slant(1060, 0, 1380, X_HEIGHT);
  glyph('x', 50, 900, 50); slant(95, 0, 805, X_HEIGHT); slant(805, 0, 95, X_HEIGHT);
  glyph('y', 40, 960, 40); slant(480, 0, 85, X_HEIGHT); slant(319, DESCENDER, 875, X_HEIGHT);
  glyph('z', 90, 780, 90); bar(0, 780, 0); bar(20, 780, X_HEIGHT - BAR); slant(100, BAR, 680, X_HEIGHT - BAR);
  glyph(DOTLESS_I, 160, STEM, 160); stem(0, 0, X_HEIGHT);
}

// Accents are centered on x = 0, at the height for a small letter.
static void accents(void) {
  glyph(ACUTE, 0, 0, 0); slant(-50, ACCENT, 190, ACCENT + 320);
  glyph(CIRCUMFLEX, 0, 0, 0); slant(-230, ACCENT, 0, ACCENT + 320); slant(230, ACCENT, 0, ACCENT + 320);
  glyph(TILDE, 0, 0, 0); arc(-400, ACCENT - 130, 85, ACCENT + 290, 20, 175);
  arc(-85, ACCENT + 20, 400, ACCENT + 440, 200, 355);
  glyph(DOT, 0, 0, 0); dot(0, 1300);
  glyph(RING, 0, 0, 0); ring(-230, ACCENT, 230, ACCENT + 440, 130);
  glyph(CEDILLA, 0, 0, 0); slant(-20, -200, 30, 60); arc(-260, DESCENDER - OVER, 240, -60, 230, 460);
  glyph(GRAVE, 0, 0, 0); component(glyph_number(ACUTE), 0, 0, -SAME, SAME);
  glyph(CARON, 0, 0, 0); component(glyph_number(CIRCUMFLEX), 0, 2 * ACCENT + 320, SAME, -SAME);
  glyph(DIERESIS, 0, 0, 0); component(glyph_number(DOT), -220, 0, SAME, SAME);
  component(glyph_number(DOT), 220, 0, SAME, SAME);
}

static void accented_letters(void) {
  static const struct { uint32_t code_point, letter, accent; int middle, advance; } letters[] = {
      {'i', DOTLESS_I, DOT, 245, 490},         {U'î', DOTLESS_I, CIRCUMFLEX, 245, 490},
      {U'ï', DOTLESS_I, DIERESIS, 245, 490},   {U'à', 'a', GRAVE, 540, 1080},
      {U'â', 'a', CIRCUMFLEX, 540, 1080},      {U'å', 'a', RING, 540, 1080},
      {U'ç', 'c', CEDILLA, 590, 1030},         {U'è', 'e', GRAVE, 580, 1160},
      {U'é', 'e', ACUTE, 580, 1160},           {U'ê', 'e', CIRCUMFLEX, 580, 1160},
      {U'ë', 'e', DIERESIS, 580, 1160},        {U'ñ', 'n', TILDE, 590, 1170},
      {U'ö', 'o', DIERESIS, 610, 1220},        {U'ü', 'u', DIERESIS, 580, 1170},
      {U'û', 'u', CIRCUMFLEX, 580, 1170},      {U'š', 's', CARON, 470, 940},
      {U'Å', 'A', RING, 670, 1340},            {U'É', 'E', ACUTE, 600, 1150},
      {U'Ö', 'O', DIERESIS, 810, 1620},
  };

  for (size_t i = 0; i < sizeof letters / sizeof *letters; i++) {
    int lift = letters[i].letter <= 'Z' ? CAP - X_HEIGHT - 30 : 0;
    glyph_begin(letters[i].code_point, letters[i].advance);
    component(glyph_number(letters[i].letter), 0, 0, SAME, SAME);
    component(glyph_number(letters[i].accent), letters[i].middle, lift, SAME, SAME);
  }
}

glyphs_MutableBytes sample_font(void) {
  font_begin((glyphs_Style){
      .ascent = 2050, .descent = 480, .line_gap = 100,
      .upright_stem = STEM, .level_stem = BAR, .overshoot = OVER,
      .guides = {{X_HEIGHT, CAP, ASCENDER, DESCENDER}},
  });

  punctuation();
  capitals();
  small_letters();
  accents();
  accented_letters();
  glyph(REPLACEMENT, 150, 760, 150); band(0, 0, 0, CAP, 760); band(660, 100, 660, CAP - 100, -560);
  return font_end();
}
