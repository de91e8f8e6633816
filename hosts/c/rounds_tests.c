// Runs whole studies of several rounds through the C interface.
#include "block.h"

// `expected` has a 'y' for each wind that has fields, and a '-' for each that hasn't.
static void expect_fields(const wind_Study *study, const char *expected) {
  for (size_t wind = 0; expected[wind]; wind++) {
    wind_FieldsOrNoResult fields = wind_Study_fields(study, wind);
    EXPECT((fields.kind == wind_FieldsOrNoResult_ok) == (expected[wind] == 'y'));
    if (fields.kind == wind_FieldsOrNoResult_ok) wind_drop_Fields(&fields.ok);
  }
}

static int64_t steps_per_round(const wind_Study *study) {
  wind_Schedule schedule = wind_Study_schedule(study);
  return schedule.warmup_steps + schedule.interval * schedule.samples;
}

static void three_rounds_are_three_studies_put_together(void) {
  wind_Study study = finish(block_in(northerly, 1), in_rounds(3, 30));
  wind_Report report = report_of(&study), reports[3];
  wind_Fields fields = fields_of(&study, 0), parts[3];
  double degrees[] = {350, 0, 10}, hours[] = {834, 506, 0};
  for (size_t k = 0; k < 3; k++) {
    wind_Study alone = finish(block_in(&(wind_Wind){degrees[k], 5, 1000}, 1), small_grid());
    reports[k] = report_of(&alone);
    parts[k] = fields_of(&alone, 0);
    wind_drop_Study(&alone);
    EXPECT(report.spots.data[C].round_changes.data[k].gusty == hours[k] * 500);
  }

  for (wind_Stage stage = wind_Stage_existing; stage <= wind_Stage_proposed; stage++) {
    for (size_t spot = A; spot <= D; spot++) {
      wind_Tally sum = {0};
      for (size_t k = 0; k < 3; k++) {
        wind_Tally part = tally_of(&reports[k], stage, spot, 0);
        sum.samples += part.samples, sum.gusty += part.gusty, sum.excess += part.excess;
        if (part.peak > sum.peak) sum.peak = part.peak;
      }
      EXPECT(is_same_tally(tally_of(&report, stage, spot, 0), sum));
      EXPECT(!report.spots.data[spot].verdict.is_some);
    }

    const wind_Field *field = field_in(&fields, stage);
    for (size_t i = 0; i < field->cells.size; i++) {
      double east = 0, north = 0, peak = 0;
      for (size_t k = 0; k < 3; k++) {
        wind_FlowCell part = field_in(&parts[k], stage)->cells.data[i];
        east += part.east / 3.0, north += part.north / 3.0, peak = fmax(peak, part.peak_speed);
      }
      wind_FlowCell cell = field->cells.data[i];
      EXPECT(hypot(cell.east - east, cell.north - north) < 1e-5 && cell.peak_speed == peak);
    }
  }

  EXPECT(report.samples == 1500 && is_about(report.spots.data[C].proposed.rated.gusty_hours, 446.7));
  EXPECT(report.ranking.size == 1 && report.ranking.data[0] == C);
  for (size_t k = 0; k < 3; k++) wind_drop_Report(&reports[k]), wind_drop_Fields(&parts[k]);
  wind_drop_Report(&report);
  wind_drop_Fields(&fields);
  wind_drop_Study(&study);
}

static void expect_as_if_alone(const wind_Study *study, const wind_Report *report, size_t wind) {
  wind_Study alone = finish(block_in(&rose[wind], 1), in_rounds(5, 10));
  wind_Report own_report = report_of(&alone);
  wind_Fields own = fields_of(&alone, 0), shared = fields_of(study, wind);
  for (wind_Stage stage = wind_Stage_existing; stage <= wind_Stage_proposed; stage++) {
    EXPECT(is_same_flow(field_in(&own, stage), field_in(&shared, stage)));
    for (size_t spot = A; spot <= D; spot++) {
      EXPECT(is_same_tally(tally_of(&own_report, stage, spot, 0), tally_of(report, stage, spot, wind)));
    }
  }
  wind_drop_Fields(&own);
  wind_drop_Fields(&shared);
  wind_drop_Report(&own_report);
  wind_drop_Study(&alone);
}

static void five_winds_share_the_runs_of_two_directions(void) {
  wind_Site site = block_in(rose, COUNT(rose));
  wind_Settings settings = small_grid();
  settings.rounds = 5;
  wind_Study study = begin(site, settings);
  EXPECT(steps_per_round(&study) == 14100);

  EXPECT(wind_Study_advance(&study, 70500).kind == wind_Status_running && wind_Study_progress(&study) == 0.5);
  expect_fields(&study, "y-y-y");
  EXPECT(wind_Study_advance(&study, 140999 - 70500).kind == wind_Status_running);
  expect_fields(&study, "y-y-y");
  EXPECT(wind_Study_advance(&study, 1).kind == wind_Status_finished);

  wind_Report report = report_of(&study);
  const wind_SpotRating *ratings = report.spots.data;
  EXPECT(has_finding(&ratings[A], wind_Finding_no_worse) && has_finding(&ratings[B], wind_Finding_no_worse));

  // C is worse by its excess alone.
  EXPECT(ratings[C].existing.rated.gusty_hours == 100 && ratings[C].proposed.rated.gusty_hours == 100);
  EXPECT(has_finding(&ratings[C], wind_Finding_worse) && ratings[C].verdict.value.rise == 0);
  EXPECT(report.ranking.size == 1 && report.ranking.data[0] == C && ratings[C].worst_wind.value == 3);
  for (size_t wind = 0; wind < COUNT(rose); wind++) expect_as_if_alone(&study, &report, wind);
  wind_drop_Report(&report);
  wind_drop_Study(&study);
}

// Both winds blow from 0 in one of their rounds, and from 10 in another.
static void winds_that_are_turned_onto_each_other_share_nothing(void) {
  wind_Wind winds[] = {{0, 5, 1000}, {10, 5, 1000}};
  wind_Site site = block_in(winds, COUNT(winds));
  site.spots.size = 1;
  wind_Settings settings = in_rounds(3, 30);
  settings.margin = 0;
  wind_Study study = begin(site, settings);
  EXPECT(steps_per_round(&study) == 7350);

  EXPECT(wind_Study_advance(&study, 22050).kind == wind_Status_running && wind_Study_progress(&study) == 0.5);
  expect_fields(&study, "y-");
  EXPECT(wind_Study_advance(&study, 44099 - 22050).kind == wind_Status_running);
  expect_fields(&study, "y-");
  EXPECT(wind_Study_advance(&study, 1).kind == wind_Status_finished);
  expect_fields(&study, "yy");
  wind_drop_Study(&study);
}

static void a_proposal_that_changes_nothing_is_surely_no_worse(void) {
  wind_Site site = block_in(rose, COUNT(rose));
  site.existing = site.proposed;
  wind_Study study = finish(site, in_rounds(5, 10));
  wind_Report report = report_of(&study);
  for (size_t spot = A; spot <= C; spot++) {
    const wind_SpotRating *rating = &report.spots.data[spot];
    EXPECT(has_finding(rating, wind_Finding_no_worse));
    EXPECT(rating->verdict.value.rise == 0 && rating->verdict.value.uncertainty == 0);
  }
  EXPECT(!report.spots.data[D].verdict.is_some && report.ranking.size == 0);
  wind_drop_Report(&report);
  wind_drop_Study(&study);
}

static void one_unstable_round_withholds_the_rating(void) {
  wind_Building wall[] = {BOX(0, 0, 40, 2)};
  wind_Spot seat[] = {{{20, 10}, 5.5}};
  wind_Wind winds[] = {{270, 5, 1000}, {315, 5, 1000}, {270, 8, 1000}, {90, 5, 1000}};
  wind_Site site = {.proposed.buildings = LIST(wall), .spots = LIST(seat), .winds = LIST(winds)};
  wind_Settings settings = in_rounds(3, 45);
  settings.lattice_speed = 0.18;
  wind_Study study = begin(site, settings);

  wind_Status status = wind_Study_advance(&study, INT64_MAX);
  EXPECT(status.kind == wind_Status_unstable && status.unstable.wind == 1 && status.unstable.round == 2);
  EXPECT(status.unstable.stage == wind_Stage_proposed && status.unstable.step == 1319);
  wind_ReportOrNoResult report = wind_Study_report(&study);
  EXPECT(report.kind == wind_ReportOrNoResult_failed && report.failed.kind == wind_NoResult_unstable);
  expect_fields(&study, "y-y-");

  // It stopped in the sixth of nine rounds.
  EXPECT(wind_Study_progress(&study) > 5.0 / 9 && wind_Study_progress(&study) < 6.0 / 9);
  wind_drop_Study(&study);

  // The same direction is named by its first wind, although that's now the third in the list.
  wind_Wind repeated[] = {{270, 5, 1000}, {270, 8, 1000}, {315, 2, 0}, {315, 5, 1000}};
  wind_Site reordered = site;
  reordered.winds = (wind_WindList)LIST(repeated);
  study = begin(reordered, settings);
  status = wind_Study_advance(&study, INT64_MAX);
  EXPECT(status.kind == wind_Status_unstable && status.unstable.wind == 2 && status.unstable.step == 1319);
  wind_drop_Study(&study);

  settings.rounds = 1;
  study = finish(site, settings);
  wind_drop_Study(&study);
}

int main(void) {
  // Grids this small gain nothing from more threads, and other scripts run beside this one.
  wind_limit_threads(1);
  three_rounds_are_three_studies_put_together();
  five_winds_share_the_runs_of_two_directions();
  winds_that_are_turned_onto_each_other_share_nothing();
  a_proposal_that_changes_nothing_is_surely_no_worse();
  one_unstable_round_withholds_the_rating();
}
