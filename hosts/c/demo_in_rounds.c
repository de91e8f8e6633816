// Runs the demo on a small grid, and checks the parts of its report that it doesn't print.
// test/demo_rounds.sh asks it for five rounds, and reads the rest.
#include "testing.h"

static wind_ReportOrNoResult checked_report(const wind_Study *study) {
  double hours[][5] = {
    {4641.2, 4700, 4700, 4700, 4700},
    {-4953.8, -4517, -4323.8, -3343.6, -3252.4},
    {101.2, 0, 92.4, 0, 33.6},
    {0, 0, 0, 10.4, 52},
  };

  wind_ReportOrNoResult report = wind_Study_report(study);
  EXPECT(report.kind == wind_ReportOrNoResult_ok && report.ok.samples == 2500);
  for (size_t spot = 0; spot < COUNT(hours); spot++) {
    wind_ChangeList changes = report.ok.spots.data[spot].round_changes;
    EXPECT(changes.size == 5);
    for (size_t k = 0; k < 5; k++) EXPECT(is_about(changes.data[k].gusty / 500.0, hours[spot][k]));
  }

  const wind_SpotRating *car_park_bench = &report.ok.spots.data[4];
  EXPECT(car_park_bench->round_changes.size == 0 && !car_park_bench->verdict.is_some);
  return report;
}

#define wind_default_settings small_grid
#define wind_Study_report checked_report
#include "demo.c"
