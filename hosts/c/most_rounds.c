// Runs the most rounds, samples and allowance there can be, in the strongest wind for a whole year.
#include "testing.h"

int main(void) {
  wind_Building post[] = {BOX(0, 0, 2, 2)};
  wind_Spot sheltered[] = {{{3, 1}, 0}};
  wind_Wind gale[] = {{270, 100, 8784}};
  wind_Settings settings = no_margin();
  settings.rounds = 100;
  settings.samples = 10000;
  settings.sector = 90;
  settings.allowance = 8784;
  settings.lattice_speed = 0.1;

  wind_limit_threads(1);
  wind_Study study = finish(
    (wind_Site){.existing.buildings = LIST(post), .spots = LIST(sheltered), .winds = LIST(gale)}, settings);

  // The seat is always gusty, and loses its shelter.
  wind_Report report = report_of(&study);
  const wind_SpotRating *seat = &report.spots.data[0];
  EXPECT(report.samples == 1000000 && seat->proposed.rated.winds.data[0].gusty == 1000000);
  EXPECT(seat->round_changes.size == 100 && has_finding(seat, wind_Finding_worse) && report.ranking.size == 1);
  wind_drop_Report(&report);
  wind_drop_Study(&study);
}
