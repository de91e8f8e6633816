// Checks seats by passages, hedges and redrawn walls. With --slow, it runs the larger studies.
#include "seats.h"

// Seats 2 m and 3 m from either wall of a passage of five cells are worse, wherever it falls among the cells.
static void expect_jet_across_passage(wind_Settings settings, int64_t rounds) {
  double moves[] = {0, 0.01, 0.5, 1, 1.5};
  for (size_t i = 0; i < COUNT(moves); i++) {
    double x = moves[i];
    wind_Building blocks[] = {BOX(x - 25, 0, x - 5, 20), BOX(x + 5, 0, x + 25, 20)};
    wind_Spot spots[] = {SEAT(x - 3, 10), SEAT(x - 2, 10), SEAT(x + 2, 10), SEAT(x + 3, 10)};
    wind_Site site = {.proposed.buildings = LIST(blocks), .spots = LIST(spots), .winds = LIST(northerly)};
    expect_worse(site, settings, rounds, COUNT(spots));
  }
}

// The wind blows straight down a passage, which has three rows of seats from wall to wall, less a cell.
static void expect_jet_at_every_seat(double width, double degrees, wind_Point middle) {
  enum { across = 17, seats = 3 * across };
  double half = width / 2;
  wind_Building blocks[] = {BOX(half, -15, 12, 15), BOX(-12, -15, -half, 15)};
  for (size_t i = 0; i < COUNT(blocks); i++) turn(blocks[i].outline.data, 4, degrees, middle);

  wind_Spot spots[seats];
  for (int i = 0; i < seats; i++) {
    spots[i] = (wind_Spot)SEAT((half - 2) * (i % across - 8) / 8, 5 * (i / across - 1));
    turn(&spots[i].at, 1, degrees, middle);
  }

  wind_Wind winds[] = {{degrees, 5, 1000}};
  wind_Settings settings = no_margin();
  settings.lattice_speed = 0.08;
  settings.warmup_crossings = 1;
  settings.sampling_crossings = 0;
  settings.samples = 8;
  wind_Report report = finish_and_report(
    (wind_Site){.proposed.buildings = LIST(blocks), .spots = LIST(spots), .winds = LIST(winds)}, settings);

  double calmest = INFINITY, jet = 0;
  for (int i = 0; i < seats; i++) {
    wind_Rating rating = report.spots.data[i].proposed;
    EXPECT(rating.kind == wind_Rating_rated);
    calmest = fmin(calmest, rating.rated.peak_speed), jet = fmax(jet, rating.rated.peak_speed);
  }
  EXPECT(calmest > 0.6 * jet);
  wind_drop_Report(&report);
}

// The widths run from five cells to seven, and each passage falls differently among the cells.
static void every_seat_a_cell_from_a_passages_walls_shows_its_jet(void) {
  for (int i = 0; i < 360; i++) {
    expect_jet_at_every_seat(10.1 + i % 40 / 10.0, i, (wind_Point){i % 7 * 2 / 7.0, i % 11 * 2 / 11.0});
  }
}

// Two hedges with 3 m between their edges.
static wind_HedgeList gateway(double porosity) {
  static wind_Point west[] = {{-20, 0}, {-2, 0}}, east[] = {{2, 0}, {20, 0}};
  static wind_Hedge hedges[2];
  hedges[0] = (wind_Hedge){LIST(west), 1, porosity};
  hedges[1] = (wind_Hedge){LIST(east), 1, porosity};
  return (wind_HedgeList)LIST(hedges);
}

static void a_gap_between_hedges_gives_warnings(void) {
  wind_Spot spots[] = {SEAT(0, -3), SEAT(0, -20), SEAT(0, -21)};
  wind_Report report = finish_and_report(
    (wind_Site){.proposed.hedges = gateway(0.1), .spots = LIST(spots), .winds = LIST(northerly)}, small_grid());
  for (size_t i = 0; i < COUNT(spots); i++) {
    wind_SpotRating spot = report.spots.data[i];
    EXPECT(!spot.existing_warning.is_some && spot.proposed_warning.is_some == (i < 2));
    EXPECT(i == 2 || spot.proposed_warning.value.gap_length == 3);
  }
  wind_drop_Report(&report);
}

static void smaller_cells_find_the_jet_between_hedges(void) {
  wind_Spot spots[] = {SEAT(0, -3)};
  wind_Settings settings = wind_default_settings();
  settings.cell_size = 0.6;
  wind_Report report = finish_and_report(
    (wind_Site){.proposed.hedges = gateway(0.1), .spots = LIST(spots), .winds = LIST(northerly)}, settings);
  EXPECT(is_ranked(&report, 0) && !report.spots.data[0].proposed_warning.is_some);
  wind_drop_Report(&report);
}

// Returns whether the layouts' fields differ in any cell. If they don't, nothing may be ranked.
static bool changes_the_wind(wind_Site site, wind_Settings settings) {
  wind_Study study = finish(site, settings);
  wind_Report report = report_of(&study);
  wind_Fields fields = fields_of(&study, 0);
  bool is_changed = !is_same_flow(&fields.existing, &fields.proposed);
  EXPECT(is_changed || report.ranking.size == 0);
  wind_drop_Fields(&fields);
  wind_drop_Report(&report);
  wind_drop_Study(&study);
  return is_changed;
}

// Pulls up a hedge, 1 m wide, and returns whether that changes the wind in or around a sealed yard.
static bool is_felt(wind_Point from, wind_Point to) {
  wind_Building yard[] = {
    BOX(1.2, 1.2, 30.8, 1.5), BOX(1.2, 1.2, 1.5, 30.8), BOX(30.5, 1.2, 30.8, 30.8), BOX(1.2, 30.5, 30.8, 30.8)};
  wind_Point path[] = {from, to};
  wind_Hedge hedge[] = {{LIST(path), 1, 0.3}};
  wind_Spot spots[] = {SEAT(1, 1), SEAT(1, 31)};
  wind_Site site = {
    .existing = {LIST(yard), LIST(hedge)}, .proposed.buildings = LIST(yard),
    .spots = LIST(spots), .winds = LIST(westerly)};
  return changes_the_wind(site, wind_default_settings());
}

static void a_hedge_is_felt_outside_a_yard_only_if_it_gets_there(void) {
  EXPECT(!is_felt((wind_Point){2.1, 2.1}, (wind_Point){2.1, 29.9}));
  EXPECT(is_felt((wind_Point){-10, 16}, (wind_Point){10, 16}));
}

// The proposal only draws a building again, with one more point along its first wall or with three.
static void expect_extra_points_to_change_nothing(wind_Settings settings) {
  wind_Point plain[] = {{0, 0}, {30, 10}, {24, 28}, {-6, 18}};
  wind_Point one_more[] = {{0, 0}, {9.9, 3.3}, {30, 10}, {24, 28}, {-6, 18}};
  wind_Point three_more[] = {{0, 0}, {0.6, 0.2}, {9.9, 3.3}, {20.1, 6.7}, {30, 10}, {24, 28}, {-6, 18}};
  wind_Building before[] = {{LIST(plain)}}, redrawn[] = {{LIST(one_more)}, {LIST(three_more)}};
  wind_Spot spots[12];
  for (int i = 0; i < 12; i++) spots[i] = (wind_Spot){{50 + i / 4 * 10, -5 + i % 4 * 10}, 5};

  for (size_t i = 0; i < COUNT(redrawn); i++) {
    wind_Site site = {
      .existing.buildings = LIST(before), .proposed.buildings = {&redrawn[i], 1, 0},
      .spots = LIST(spots), .winds = LIST(westerly)};
    EXPECT(!changes_the_wind(site, settings));
  }
}

// Returns the report on a proposal that has to leave every cell's wind as it was.
static wind_Report expect_no_change(wind_Site site) {
  EXPECT(!changes_the_wind(site, no_margin()));
  return finish_and_report(site, no_margin());
}

static void an_extra_point_along_a_wall_can_add_a_warning(void) {
  wind_Point redrawn[] = {{0, 9}, {50, 9}, {100, 9}, {100, 19}, {0, 19}};
  wind_Building before[] = {BOX(0, -10, 100, 0), BOX(0, 9, 100, 19)}, after[] = {before[0], {LIST(redrawn)}};
  wind_Spot spots[] = {SEAT(50, 4.5)};
  wind_Report report = expect_no_change((wind_Site){
    .existing.buildings = LIST(before), .proposed.buildings = LIST(after),
    .spots = LIST(spots), .winds = LIST(westerly)});

  EXPECT(!report.spots.data[0].existing_warning.is_some && warns_of(report.spots.data[0].proposed_warning, 9));
  wind_drop_Report(&report);
}

static void a_gap_between_hedges_starts_only_from_a_listed_point(void) {
  wind_Point south[] = {{0, 0}, {100, 0}}, north[] = {{0, 4}, {100, 4}}, redrawn[] = {{0, 4}, {50, 4}, {100, 4}};
  wind_Hedge before[] = {{LIST(south), 1, 0.5}, {LIST(north), 1, 0.5}}, after[] = {before[0], {LIST(redrawn), 1, 0.5}};
  wind_Spot spots[] = {SEAT(50, 2), SEAT(20, 2)};
  wind_Site site = {
    .existing.hedges = LIST(before), .proposed.hedges = LIST(after), .spots = LIST(spots), .winds = LIST(westerly)};
  wind_Report report = finish_and_report(site, no_margin());

  wind_SpotRating middle = report.spots.data[0], near_end = report.spots.data[1];
  EXPECT(!middle.existing_warning.is_some && warns_of(middle.proposed_warning, 3));
  EXPECT(warns_of(near_end.existing_warning, 3) && warns_of(near_end.proposed_warning, 3));
  wind_drop_Report(&report);
}

static void hedges_that_stop_no_wind_still_give_a_warning(void) {
  wind_Spot spots[] = {SEAT(0, -3)};
  wind_Report report =
    expect_no_change((wind_Site){.proposed.hedges = gateway(1), .spots = LIST(spots), .winds = LIST(westerly)});

  EXPECT(!report.spots.data[0].existing_warning.is_some && warns_of(report.spots.data[0].proposed_warning, 3));
  wind_drop_Report(&report);
}

static void a_building_listed_twice_or_inside_another_changes_nothing(void) {
  wind_Building before[] = {BOX(0, 0, 10, 10)}, after[] = {before[0], before[0], BOX(2, 2, 8, 8)};
  wind_Spot spots[] = {SEAT(5, 14), SEAT(5, 5)};
  wind_Report report = expect_no_change((wind_Site){
    .existing.buildings = LIST(before), .proposed.buildings = LIST(after),
    .spots = LIST(spots), .winds = LIST(westerly)});

  uint8_t kinds[] = {wind_Rating_rated, wind_Rating_indoors};
  for (size_t i = 0; i < COUNT(spots); i++) {
    wind_SpotRating spot = report.spots.data[i];
    EXPECT(spot.existing.kind == kinds[i] && spot.proposed.kind == kinds[i]);
    EXPECT(!spot.existing_warning.is_some && !spot.proposed_warning.is_some);
  }
  wind_drop_Report(&report);
}

int main(int argc, char **argv) {
  if (wants_slow_tests(argc, argv)) {
    expect_jet_across_passage(wind_default_settings(), 5);
    smaller_cells_find_the_jet_between_hedges();
    expect_extra_points_to_change_nothing(wind_default_settings());
    return 0;
  }

  expect_jet_across_passage(small_grid(), 1);
  every_seat_a_cell_from_a_passages_walls_shows_its_jet();
  a_gap_between_hedges_gives_warnings();
  a_hedge_is_felt_outside_a_yard_only_if_it_gets_there();
  expect_extra_points_to_change_nothing(small_grid());
  an_extra_point_along_a_wall_can_add_a_warning();
  a_gap_between_hedges_starts_only_from_a_listed_point();
  hedges_that_stop_no_wind_still_give_a_warning();
  a_building_listed_twice_or_inside_another_changes_nothing();
}
