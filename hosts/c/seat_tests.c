// Checks seats by passages, hedges and redrawn walls. slow_seat_tests.c has the larger studies.
#include "seats.h"

// The wind blows straight down a passage, which has three rows of seats from wall to wall, less a cell.
static void expect_jet_at_every_seat(double width, double degrees, wind_Point middle) {
  enum { across = 17, seats = 3 * across };
  double half = width / 2;
  wind_Building blocks[] = {BOX(half, -15, 12, 15), BOX(-12, -15, -half, 15)};
  for (size_t i = 0; i < COUNT(blocks); i++) turn(blocks[i].outline.data, 4, degrees, middle);

  wind_Spot spots[seats];
  for (int i = 0; i < seats; i++) {
    spots[i] = (wind_Spot)SEAT((half - 2) * (i % across - 8) / 8, 5 * (i / across - 1));
    turn(&spots[i].at, 1, degrees, middle);
  }

  wind_Wind winds[] = {{degrees, 5, 1000}};
  wind_Settings settings = wind_default_settings();
  settings.margin = 0;
  settings.lattice_speed = 0.08;
  settings.warmup_crossings = 1;
  settings.sampling_crossings = 0;
  settings.samples = 8;
  wind_Report report = finish_and_report(
    (wind_Site){.proposed.buildings = LIST(blocks), .spots = LIST(spots), .winds = LIST(winds)}, settings);

  double calmest = INFINITY, jet = 0;
  for (int i = 0; i < seats; i++) {
    wind_Rating rating = report.spots.data[i].proposed;
    EXPECT(rating.kind == wind_Rating_rated);
    calmest = fmin(calmest, rating.rated.peak_speed), jet = fmax(jet, rating.rated.peak_speed);
  }
  EXPECT(calmest > 0.6 * jet);
  wind_drop_Report(&report);
}

// The widths run from five cells to seven, and each passage falls differently among the cells.
static void every_seat_a_cell_from_a_passages_walls_shows_its_jet(void) {
  for (int i = 0; i < 360; i++) {
    expect_jet_at_every_seat(10.1 + i % 40 / 10.0, i, (wind_Point){i % 7 * 2 / 7.0, i % 11 * 2 / 11.0});
  }
}

static void a_gap_between_hedges_gives_warnings(void) {
  wind_Spot spots[] = {SEAT(0, -3), SEAT(0, -20), SEAT(0, -21)};
  wind_Report report = finish_and_report(
    (wind_Site){.proposed.hedges = gateway(), .spots = LIST(spots), .winds = LIST(northerly)}, small_grid());
  for (size_t i = 0; i < COUNT(spots); i++) {
    wind_SpotRating spot = report.spots.data[i];
    EXPECT(!spot.existing_warning.is_some && spot.proposed_warning.is_some == (i < 2));
    EXPECT(i == 2 || spot.proposed_warning.value.gap_length == 3);
  }
  wind_drop_Report(&report);
}

// Pulls up a hedge, 1 m wide, and returns whether that changes the wind in or around a sealed yard.
static bool is_felt(wind_Point from, wind_Point to) {
  wind_Building yard[] = {
    BOX(1.2, 1.2, 30.8, 1.5), BOX(1.2, 1.2, 1.5, 30.8), BOX(30.5, 1.2, 30.8, 30.8), BOX(1.2, 30.5, 30.8, 30.8)};
  wind_Point path[] = {from, to};
  wind_Hedge hedge[] = {{LIST(path), 1, 0.3}};
  wind_Spot spots[] = {SEAT(1, 1), SEAT(1, 31)};
  wind_Site site = {
    .existing = {LIST(yard), LIST(hedge)}, .proposed.buildings = LIST(yard),
    .spots = LIST(spots), .winds = LIST(westerly)};
  return changes_the_wind(site, wind_default_settings());
}

static void a_hedge_is_felt_outside_a_yard_only_if_it_gets_there(void) {
  EXPECT(!is_felt((wind_Point){2.1, 2.1}, (wind_Point){2.1, 29.9}));
  EXPECT(is_felt((wind_Point){-10, 16}, (wind_Point){10, 16}));
}

int main(void) {
  expect_jet_across_passage(small_grid(), 1);
  every_seat_a_cell_from_a_passages_walls_shows_its_jet();
  a_gap_between_hedges_gives_warnings();
  a_hedge_is_felt_outside_a_yard_only_if_it_gets_there();
  expect_extra_points_to_change_nothing(small_grid());
}
