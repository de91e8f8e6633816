// What the tests of single seats share. Unless they say otherwise, they run at the default settings.
#include "testing.h"

#define SEAT(x, y) {{x, y}, 5.5}

static wind_Wind northerly[] = {{0, 5, 1000}};

static inline wind_Report report_of(wind_Site site, wind_Settings settings) {
  wind_Study study = begin(&site, settings);
  EXPECT(wind_Study_advance(&study, INT64_MAX).kind == wind_Status_finished);
  wind_Report report = wind_Study_report(&study).ok;
  wind_drop_Study(&study);
  return report;
}

static inline bool is_ranked(const wind_Report *report, int64_t spot) {
  for (size_t place = 0; place < report->ranking.size; place++) {
    if (report->ranking.data[place] == spot) return true;
  }
  return false;
}

// The first `count` spots have to be ranked and, from five rounds on, called worse.
static inline void expect_worse(wind_Site site, int64_t rounds, size_t count) {
  wind_Settings settings = wind_default_settings();
  settings.rounds = rounds;
  wind_Report report = report_of(site, settings);
  for (size_t spot = 0; spot < count; spot++) {
    EXPECT(is_ranked(&report, spot));
    EXPECT(rounds < 5 || has_finding(&report.spots.data[spot], wind_Finding_worse));
  }
  wind_drop_Report(&report);
}
