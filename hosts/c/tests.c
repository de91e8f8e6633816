// Runs whole studies through the C interface, and checks that the air behaves like wind.
#include "testing.h"

static wind_FlowCell flow_at(const wind_Field *field, double x, double y) {
  int64_t column = (int64_t)((x - field->origin.x) / field->cell_size);
  int64_t row = (int64_t)((y - field->origin.y) / field->cell_size);
  return field->cells.data[row * field->columns + column];
}

static void open_ground_has_the_open_wind(void) {
  wind_Spot spots[] = {{{0, 0}, 4.9}, {{40, 20}, 5.1}};
  wind_Wind winds[] = {{0, 5, 100}, {135, 5, 100}, {290, 5, 100}};
  wind_Study study = finish((wind_Site){.spots = LIST(spots), .winds = LIST(winds)}, small_grid());
  for (size_t w = 0; w < COUNT(winds); w++) {
    wind_Fields fields = fields_of(&study, w);
    double from = winds[w].from_degrees * M_PI / 180;
    for (size_t i = 0; i < fields.existing.cells.size; i++) {
      wind_FlowCell cell = fields.existing.cells.data[i];
      EXPECT(hypot(cell.east + 5 * sin(from), cell.north + 5 * cos(from)) < 0.05);
    }
    wind_drop_Fields(&fields);
  }

  wind_Report report = report_of(&study);
  EXPECT(report.spots.data[0].existing.rated.gusty_hours == 300);
  EXPECT(report.spots.data[1].existing.rated.gusty_hours == 0);
  wind_drop_Report(&report);
  wind_drop_Study(&study);
}

static void a_funnel_is_ranked_and_a_shelter_is_not(void) {
  wind_Building before[] = {BOX(0, 6, 16, 30)}, after[] = {BOX(0, 6, 16, 30), BOX(0, -30, 16, -6)};
  wind_Spot spots[] = {{{19, -19}, 4}, {{9, -1}, 7.5}};
  wind_Report report = finish_and_report((wind_Site){
    .existing.buildings = LIST(before), .proposed.buildings = LIST(after),
    .spots = LIST(spots), .winds = LIST(westerly)}, small_grid());

  EXPECT(report.ranking.size == 1 && report.ranking.data[0] == 1);
  EXPECT(report.spots.data[0].change.value.gusty < 0);
  for (size_t i = 0; i < COUNT(spots); i++) {
    EXPECT(report.spots.data[i].existing.rated.winds.data[0].samples == 500);
    EXPECT(report.spots.data[i].proposed.rated.winds.data[0].samples == 500);
  }
  wind_drop_Report(&report);
}

static void the_worst_wind_is_the_first_of_two_that_tie(void) {
  wind_Building shelter[] = {BOX(0, 0, 10, 10)};
  wind_Spot spots[] = {{{11, 5}, 4}};
  wind_Wind winds[] = {{270, 3, 1000}, {270, 5, 1000}, {270, 5, 1000}};
  wind_Report report = finish_and_report(
    (wind_Site){.existing.buildings = LIST(shelter), .spots = LIST(spots), .winds = LIST(winds)}, no_margin());

  wind_SpotRating spot = report.spots.data[0];
  EXPECT(report.ranking.size == 1 && report.ranking.data[0] == 0);
  EXPECT(spot.existing.rated.gusty_hours == 0 && spot.proposed.rated.gusty_hours == 2000);
  EXPECT(spot.worst_wind.is_some && spot.worst_wind.value == 1);
  wind_drop_Report(&report);
}

// The air speeds up threefold, but nothing upstream sheds a wake, so it has no gusts.
static void the_wind_down_a_smooth_funnel_is_steady(void) {
  wind_Point north[] = {{0, 100}, {100, 25}, {300, 25}, {300, 100}};
  wind_Point south[] = {{0, -100}, {100, -25}, {300, -25}, {300, -100}};
  wind_Building sides[] = {{LIST(north)}, {LIST(south)}};
  wind_Settings settings = no_margin();
  settings.warmup_crossings = 4;
  settings.sampling_crossings = 1;
  wind_Study study = finish((wind_Site){.proposed.buildings = LIST(sides), .winds = LIST(westerly)}, settings);

  wind_Fields fields = fields_of(&study, 0);
  for (int y = -15; y <= 15; y += 2) {
    for (int x = 111; x < 280; x += 2) {
      wind_FlowCell cell = flow_at(&fields.proposed, x, y);
      EXPECT(cell.east > 12 && cell.peak_speed < 1.01 * hypot(cell.east, cell.north));
    }
  }
  wind_drop_Fields(&fields);
  wind_drop_Study(&study);
}

static wind_Building lane[] = {BOX(0, -10, 20, 0), BOX(0, 3, 20, 13)};

// A, B and C are beyond the lane's end, D is in it, and E is under a block.
enum { A, B, C, D, E };
static wind_Spot lane_spots[] = {
  {{21, 1.5}, 5.5}, {{39, 1.5}, 5.5}, {{41, 1.5}, 5.5}, {{10, 1.5}, 5.5}, {{10, -5}, 5.5}};

static bool warns_of_lane(wind_WarningOrNone warning, size_t spot) {
  return spot == C || spot == E ? !warning.is_some : warns_of(warning, 3);
}

static void a_narrow_lane_gives_warnings_that_change_no_rating(void) {
  for (size_t count = 3; count <= 5; count += 2) {
    wind_Report report = finish_and_report((wind_Site){
      .proposed.buildings = LIST(lane), .spots = {lane_spots, count, 0}, .winds = LIST(westerly)}, small_grid());
    EXPECT(report.ranking.size == 2 && report.ranking.data[0] == C && report.ranking.data[1] == B);

    double hours[] = {[A] = 0, [B] = 404, [C] = 508};
    for (size_t i = 0; i < count; i++) {
      wind_SpotRating spot = report.spots.data[i];
      EXPECT(!spot.existing_warning.is_some && warns_of_lane(spot.proposed_warning, i));
      EXPECT(spot.existing.kind == wind_Rating_rated && spot.existing.rated.gusty_hours == 0);
      if (i <= C) {
        EXPECT(spot.proposed.kind == wind_Rating_rated && spot.proposed.rated.gusty_hours == hours[i]);
      } else {
        EXPECT(spot.proposed.kind == (i == D ? wind_Rating_too_narrow : wind_Rating_indoors));
        EXPECT(!spot.change.is_some && !spot.worst_wind.is_some);
      }
    }
    wind_drop_Report(&report);
  }
}

static void a_lane_that_is_demolished_is_narrow_only_beforehand(void) {
  wind_Report report = finish_and_report((wind_Site){
    .existing.buildings = LIST(lane), .spots = LIST(lane_spots), .winds = LIST(westerly)}, small_grid());
  EXPECT(report.spots.data[D].existing.kind == wind_Rating_too_narrow && report.ranking.size == 0);
  for (size_t i = 0; i < COUNT(lane_spots); i++) {
    wind_SpotRating spot = report.spots.data[i];
    EXPECT(warns_of_lane(spot.existing_warning, i) && !spot.proposed_warning.is_some);
    EXPECT(spot.proposed.kind == wind_Rating_rated);
  }
  wind_drop_Report(&report);
}

static void smaller_cells_find_the_gusts_beyond_a_lane(void) {
  wind_Settings settings = small_grid();
  settings.cell_size = 0.5;
  wind_Report report = finish_and_report(
    (wind_Site){.proposed.buildings = LIST(lane), .spots = {lane_spots, 3, 0}, .winds = LIST(westerly)}, settings);

  EXPECT(report.ranking.size > 0 && report.ranking.data[0] == A);
  for (size_t i = A; i <= C; i++) {
    EXPECT(!report.spots.data[i].existing_warning.is_some && !report.spots.data[i].proposed_warning.is_some);
  }
  wind_drop_Report(&report);
}

static void a_denser_hedge_gives_more_shelter(void) {
  wind_Point path[] = {{0, -20}, {0, 20}};
  wind_Hedge sparse[] = {{LIST(path), 1, 0.6}}, dense[] = {{LIST(path), 1, 0.3}};
  wind_Settings settings = small_grid();
  settings.margin = 4;
  wind_Study study = finish(
    (wind_Site){.existing.hedges = LIST(sparse), .proposed.hedges = LIST(dense), .winds = LIST(westerly)},
    settings);

  // By Taylor's theory of a screen in open air, 4 / (4 + K) of the wind gets through. K is 1.11 here.
  // Open air takes a wide margin, since the grid's edges push a little more through.
  wind_Fields fields = fields_of(&study, 0);
  EXPECT(fabs(flow_at(&fields.existing, 1, 1).east / 5 - 0.78) < 0.03);
  double behind_dense = flow_at(&fields.proposed, 9, 1).east;
  EXPECT(behind_dense > 0 && behind_dense < 0.6 * flow_at(&fields.existing, 9, 1).east);
  wind_drop_Fields(&fields);
  wind_drop_Study(&study);
}

static void no_wind_gets_through_a_wall_one_centimeter_thick(void) {
  wind_Point ring[] = {
    {0, -21}, {23, 0}, {0, 19}, {-17, 0}, {0, -21},
    {0, -20.99}, {-16.99, 0}, {0, 18.99}, {22.99, 0}, {0, -20.99},
  };
  wind_Building yard[] = {{LIST(ring)}};
  wind_Spot spots[] = {{{0, 0}, 0}, {{-16.5, 0}, 0}};
  wind_Study study = finish((wind_Site){
    .existing.buildings = LIST(yard), .spots = LIST(spots), .winds = LIST(westerly)}, small_grid());

  wind_Fields fields = fields_of(&study, 0);
  wind_FlowCell middle = flow_at(&fields.existing, 1, 1);
  EXPECT(!middle.is_solid && middle.peak_speed == 0);
  wind_Report report = report_of(&study);
  for (size_t i = 0; i < COUNT(spots); i++) {
    EXPECT(report.spots.data[i].existing.kind == wind_Rating_rated);
    EXPECT(report.spots.data[i].existing.rated.peak_speed == 0);
  }
  wind_drop_Report(&report);
  wind_drop_Fields(&fields);
  wind_drop_Study(&study);
}

static void no_wind_gets_into_any_of_dozens_of_buildings(void) {
  enum { count = 48 };
  wind_Point corners[count][4];
  wind_Building houses[count];
  for (int i = 0; i < count; i++) {
    double x = i % 8 * 12, y = i / 8 * 12;
    memcpy(corners[i], (wind_Point[]){{x, y}, {x + 6, y}, {x + 6, y + 6}, {x, y + 6}}, sizeof corners[i]);
    houses[i] = (wind_Building){LIST(corners[i])};
  }

  // The first house is the proposal.
  wind_Settings settings = small_grid();
  settings.margin = 0.3;
  wind_Study study = finish(
    (wind_Site){.existing.buildings = {houses + 1, count - 1, 0}, .proposed.buildings = LIST(houses),
                 .winds = LIST(westerly)},
    settings);

  wind_Fields fields = fields_of(&study, 0);
  for (int y = 1; y < 72; y += 2) {
    for (int x = 1; x < 96; x += 2) {
      bool is_indoors = x % 12 < 6 && y % 12 < 6, was_indoors = is_indoors && (x > 6 || y > 6);
      wind_FlowCell before = flow_at(&fields.existing, x, y), after = flow_at(&fields.proposed, x, y);
      EXPECT(before.is_solid == was_indoors && (before.peak_speed == 0) == was_indoors);
      EXPECT(after.is_solid == is_indoors && (after.peak_speed == 0) == is_indoors);
    }
  }
  wind_drop_Fields(&fields);
  wind_drop_Study(&study);
}

static void results_depend_only_on_the_site(void) {
  wind_Building block[] = {BOX(0, 0, 20, 20)};
  wind_Spot spots[] = {{{45, 11}, 5}, {{9, 27}, 5}};
  wind_Site site = {
    .existing.buildings = LIST(block), .proposed.buildings = LIST(block),
    .spots = LIST(spots), .winds = LIST(westerly)};
  wind_Study whole = finish(site, small_grid());

  // This one is run a few steps at a time, on one thread, after its site has been overwritten.
  wind_Study sliced = begin(site, small_grid());
  memset(block[0].outline.data, 0, 4 * sizeof(wind_Point));
  memset(spots, 0, sizeof spots);
  wind_limit_threads(1);
  while (wind_Study_advance(&sliced, 7).kind == wind_Status_running) {}
  wind_limit_threads(0);

  wind_Fields first = fields_of(&whole, 0), second = fields_of(&sliced, 0);
  EXPECT(is_same_flow(&first.existing, &second.existing) && is_same_flow(&first.existing, &first.proposed));

  // The wake has gusts, although the block is symmetrical, but nothing has got worse.
  wind_Report report = report_of(&sliced);
  double hours = report.spots.data[0].existing.rated.gusty_hours;
  wind_FlowCell wake = flow_at(&first.existing, 45, 11);
  EXPECT(wake.peak_speed > 1.5 * hypot(wake.east, wake.north));
  EXPECT(hours == report.spots.data[0].proposed.rated.gusty_hours && report.ranking.size == 0);
  wind_drop_Report(&report);
  wind_drop_Fields(&first);
  wind_drop_Fields(&second);
  wind_drop_Study(&whole);
  wind_drop_Study(&sliced);
}

static void one_unstable_wind_withholds_the_rating(void) {
  // A wind along the slab barely notices it, and one that meets it head on is too much.
  wind_Building slab[] = {BOX(0, 0, 2, 60)};
  wind_Spot spots[] = {{{9, 9}, 5}};
  wind_Wind winds[] = {{0, 5, 100}, {270, 5, 100}, {180, 5, 100}};
  wind_Settings settings = small_grid();
  settings.lattice_speed = 0.2;
  wind_Study study = begin(
    (wind_Site){.proposed.buildings = LIST(slab), .spots = LIST(spots), .winds = LIST(winds)}, settings);

  wind_Status status = wind_Study_advance(&study, INT64_MAX);
  EXPECT(status.kind == wind_Status_unstable);
  EXPECT(status.unstable.wind == 1 && status.unstable.stage == wind_Stage_proposed);
  wind_ReportOrNoResult report = wind_Study_report(&study);
  EXPECT(report.kind == wind_ReportOrNoResult_failed && report.failed.kind == wind_NoResult_unstable);
  EXPECT(wind_Study_fields(&study, 1).kind == wind_FieldsOrNoResult_failed);
  wind_Fields earlier = fields_of(&study, 0);
  wind_drop_Fields(&earlier);
  wind_drop_Study(&study);
}

static void expect_refusal(wind_Site site, wind_Settings settings, uint8_t kind, const char *wanted) {
  wind_StudyOrProblem study = wind_Study_new(&site, &settings);
  EXPECT(study.kind == wind_StudyOrProblem_failed && study.failed.kind == kind);

  wind_Text why = wind_describe(&study.failed);
  EXPECT(why.size == strlen(wanted) && memcmp(why.data, wanted, why.size) == 0);
  wind_drop_Text(&why);
}

static void a_bad_map_is_refused_without_stopping_the_caller(void) {
  wind_Building broken[] = {BOX(0, 0, 10, 10), BOX(20, 0, NAN, 10)};
  wind_Site site = {.proposed.buildings = LIST(broken), .winds = LIST(westerly)};
  expect_refusal(
    site, small_grid(), wind_Problem_bad_building, "proposed building 1 needs three or more finite corners");
}

static void a_sites_mistakes_are_named_one_at_a_time(void) {
  wind_Point origin[] = {{0, 0}}, corners[] = {{0, 0}, {10, 0}, {0, 10}};
  wind_Hedge bush[] = {{LIST(origin), 1, 0}};
  wind_Building block[] = {{{corners, 2, 0}}};
  wind_Spot spots[] = {{{5, 14}, -1}};
  wind_Wind winds[] = {{270, 5, 8784}, {361, 5, 1}};
  wind_Site site = {
    .existing.hedges = LIST(bush), .proposed.buildings = LIST(block), .spots = LIST(spots), .winds = LIST(winds)};
  wind_Settings settings = no_margin();
  settings.sector = 0;

  expect_refusal(site, settings, wind_Problem_bad_setting, "the setting sector is out of range");
  settings.sector = 10;
  expect_refusal(
    site, settings, wind_Problem_bad_hedge,
    "existing hedge 0 needs a finite path, a width, and a porosity from 0.05 to 1");
  bush[0].porosity = 0.5;
  expect_refusal(site, settings, wind_Problem_bad_building, "proposed building 0 needs three or more finite corners");
  block[0].outline.size = 3;
  expect_refusal(site, settings, wind_Problem_bad_spot, "spot 0 needs a finite position and a limit from 0 to 100 m/s");
  spots[0].comfort_limit = 5.5;
  expect_refusal(
    site, settings, wind_Problem_bad_wind, "wind 1 has a direction, a speed or hours that are out of range");
  winds[1].from_degrees = 0;
  expect_refusal(site, settings, wind_Problem_too_many_hours, "the winds blow for more hours than a year has");
  winds[1].hours = 0;

  wind_Study study = begin(site, settings);
  wind_drop_Study(&study);
}

// A whole study of either grid takes an hour or more, so this only takes its first steps.
static void the_largest_grids_run(void) {
  wind_Point far_corners[] = {{2 * (2000 - 40), 2 * (2000 - 40)}, {2 * (65536 - 40), 20}};
  for (size_t i = 0; i < COUNT(far_corners); i++) {
    wind_Point far = far_corners[i];
    wind_Building blocks[] = {BOX(0, 0, 20, 10), BOX(far.x - 20, far.y - 10, far.x, far.y)};
    wind_Site site = {.proposed.buildings = LIST(blocks), .winds = LIST(westerly)};
    wind_Settings settings = no_margin();
    wind_Study study = begin(site, settings);
    EXPECT(wind_Study_advance(&study, 50).kind == wind_Status_running && wind_Study_progress(&study) > 0);
    wind_drop_Study(&study);

    blocks[1].outline.data[2].x += 2;
    wind_StudyOrProblem larger = wind_Study_new(&site, &settings);
    EXPECT(larger.kind == wind_StudyOrProblem_failed && larger.failed.kind == wind_Problem_grid_too_large);
  }
}

int main(void) {
  open_ground_has_the_open_wind();
  a_funnel_is_ranked_and_a_shelter_is_not();
  the_worst_wind_is_the_first_of_two_that_tie();
  the_wind_down_a_smooth_funnel_is_steady();
  a_narrow_lane_gives_warnings_that_change_no_rating();
  a_lane_that_is_demolished_is_narrow_only_beforehand();
  smaller_cells_find_the_gusts_beyond_a_lane();
  a_denser_hedge_gives_more_shelter();
  no_wind_gets_through_a_wall_one_centimeter_thick();
  no_wind_gets_into_any_of_dozens_of_buildings();
  results_depend_only_on_the_site();
  one_unstable_wind_withholds_the_rating();
  a_bad_map_is_refused_without_stopping_the_caller();
  a_sites_mistakes_are_named_one_at_a_time();
  the_largest_grids_run();
}
