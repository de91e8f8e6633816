// The helpers that seat_tests.c and wake_tests.c share.
#include "testing.h"

#define SEAT(x, y) {{x, y}, 5.5}

// Turns points clockwise about the origin, as a northerly turns to blow from so many degrees, and moves them.
static inline void turn(wind_Point *points, size_t count, double degrees, wind_Point offset) {
  double c = cos(degrees * M_PI / 180), s = sin(degrees * M_PI / 180);
  for (size_t i = 0; i < count; i++) {
    wind_Point p = points[i];
    points[i] = (wind_Point){p.x * c + p.y * s + offset.x, p.y * c - p.x * s + offset.y};
  }
}

static inline bool is_ranked(const wind_Report *report, int64_t spot) {
  for (size_t place = 0; place < report->ranking.size; place++) {
    if (report->ranking.data[place] == spot) return true;
  }
  return false;
}

// The first `count` spots have to be ranked and, from five rounds on, called worse.
static inline void expect_worse(wind_Site site, wind_Settings settings, int64_t rounds, size_t count) {
  settings.rounds = rounds;
  wind_Report report = finish_and_report(site, settings);
  for (size_t spot = 0; spot < count; spot++) {
    EXPECT(is_ranked(&report, spot));
    EXPECT(rounds < 5 || has_finding(&report.spots.data[spot], wind_Finding_worse));
  }
  wind_drop_Report(&report);
}

// slow/seats.sh asks for the studies that take too long for the scripts in test/.
static inline bool wants_slow_tests(int argc, char **argv) {
  EXPECT(argc == 1 || (argc == 2 && strcmp(argv[1], "--slow") == 0));
  return argc == 2;
}
