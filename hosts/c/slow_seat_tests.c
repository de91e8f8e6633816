// The studies that are too slow for wake_tests.c and seat_tests.c. slow/seats.sh runs them.
#include "seats.h"

static void a_wide_blocks_seats_are_worse_whatever_else_is_listed(void) {
  wind_Building block[] = {BOX(-30, 0, 30, 10)};
  wind_Spot spots[] = {SEAT(1, -9), SEAT(35, 5), SEAT(1, -101)};
  wind_Site site = {.proposed.buildings = LIST(block), .spots = LIST(spots), .winds = LIST(northerly)};
  expect_worse(site, wind_default_settings(), 1, 2);
  site.spots.size = 2;
  expect_worse(site, wind_default_settings(), 5, 2);
}

static void a_block_of_any_width_has_a_wake(void) {
  expect_wake(30, 10, 135);
  expect_wake(40, 20, 90);
  expect_wake(50, 6, 200);
  expect_wake(80, 12, 270);
}

static void smaller_cells_find_the_jet_between_hedges(void) {
  wind_Spot spots[] = {SEAT(0, -3)};
  wind_Settings settings = wind_default_settings();
  settings.cell_size = 0.6;
  wind_Report report = finish_and_report(
    (wind_Site){.proposed.hedges = gateway(), .spots = LIST(spots), .winds = LIST(northerly)}, settings);
  EXPECT(is_ranked(&report, 0) && !report.spots.data[0].proposed_warning.is_some);
  wind_drop_Report(&report);
}

int main(void) {
  a_block_of_any_width_has_a_wake();
  a_wide_blocks_seats_are_worse_whatever_else_is_listed();
  expect_jet_across_passage(wind_default_settings(), 5);
  smaller_cells_find_the_jet_between_hedges();
  expect_extra_points_to_change_nothing(wind_default_settings());
}
