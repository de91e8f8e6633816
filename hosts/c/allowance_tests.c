// Runs whole studies with an allowance through the C interface.
#include "block.h"

typedef struct {
  wind_Study study;
  wind_Report report;
} Result;

// `findings` has a letter for each spot: w for worse, n for no worse, u for unsure or - for no verdict.
static Result expect_findings(wind_Site site, int64_t rounds, int64_t allowance, const char *findings) {
  wind_Settings settings = in_rounds(rounds, 30);
  settings.allowance = allowance;
  wind_Study study = finish(site, settings);
  wind_Report report = report_of(&study);

  char letters[] = {[wind_Finding_worse] = 'w', [wind_Finding_no_worse] = 'n', [wind_Finding_unsure] = 'u'};
  for (size_t spot = A; spot <= D; spot++) {
    const wind_SpotRating *rating = &report.spots.data[spot];
    EXPECT(findings[spot] == (rating->verdict.is_some ? letters[rating->verdict.value.finding] : '-'));
  }
  return (Result){study, report};
}

static void drop_result(Result *result) {
  wind_drop_Report(&result->report);
  wind_drop_Study(&result->study);
}

// These are compared to the nearest hundredth of an hour.
static bool has_figures(const Result *result, size_t spot, double rise, double uncertainty) {
  wind_Verdict verdict = result->report.spots.data[spot].verdict.value;
  return fabs(verdict.rise - rise) <= 0.005 && fabs(verdict.uncertainty - uncertainty) <= 0.005;
}

// Runs the study again with a higher allowance.
static void expect_only_findings_change(wind_Site site, const Result *low, int64_t allowance, const char *findings) {
  Result high = expect_findings(site, 5, allowance, findings);
  EXPECT(high.report.ranking.size == low->report.ranking.size);
  for (size_t i = 0; i < high.report.ranking.size; i++) {
    EXPECT(high.report.ranking.data[i] == low->report.ranking.data[i]);
  }

  for (size_t spot = A; spot <= C; spot++) {
    wind_Verdict before = low->report.spots.data[spot].verdict.value;
    wind_Verdict after = high.report.spots.data[spot].verdict.value;
    EXPECT(before.rise == after.rise && before.uncertainty == after.uncertainty);
  }

  for (size_t wind = 0; wind < site.winds.size; wind++) {
    wind_Fields before = fields_of(&low->study, wind), after = fields_of(&high.study, wind);
    for (wind_Stage stage = wind_Stage_existing; stage <= wind_Stage_proposed; stage++) {
      EXPECT(is_same_flow(field_in(&before, stage), field_in(&after, stage)));
      for (size_t spot = A; spot <= D; spot++) {
        EXPECT(is_same_tally(tally_of(&low->report, stage, spot, wind), tally_of(&high.report, stage, spot, wind)));
      }
    }
    wind_drop_Fields(&before);
    wind_drop_Fields(&after);
  }
  drop_result(&high);
}

// B's gusty hours are within 135, but its excess needs 187.
static void the_excess_has_to_be_within_the_allowance(void) {
  wind_Site site = block_in(northerly, 1);
  Result low = expect_findings(site, 5, 0, "nuu-");
  EXPECT(has_figures(&low, B, -600, 734.85));
  expect_only_findings_change(site, &low, 135, "nuu-");
  expect_only_findings_change(site, &low, 186, "nuu-");
  expect_only_findings_change(site, &low, 187, "nnu-");

  // C is well within this, but it's ranked.
  EXPECT(low.report.ranking.size == 1 && low.report.ranking.data[0] == C);
  expect_only_findings_change(site, &low, 8784, "nnu-");
  drop_result(&low);
}

// The square is pulled down. C's excess is within 34, but its gusty hours need 44.
static void the_gusty_hours_have_to_be_within_the_allowance(void) {
  wind_Site site = block_in(northerly, 1);
  site.existing = site.proposed;
  site.proposed = (wind_Layout){0};
  Result low = expect_findings(site, 5, 43, "nuu-");
  EXPECT(has_figures(&low, C, -455.6, 499.41));
  expect_only_findings_change(site, &low, 44, "nun-");
  drop_result(&low);
}

static void a_worse_spot_stays_worse(void) {
  wind_Site site = block_in(rose, COUNT(rose));
  Result low = expect_findings(site, 5, 106, "unw-");
  EXPECT(has_figures(&low, A, -48.4, 154.8) && has_figures(&low, C, 208.4, 187.16));
  expect_only_findings_change(site, &low, 107, "nnw-");
  expect_only_findings_change(site, &low, 8784, "nnw-");
  drop_result(&low);
}

static void no_allowance_gives_a_verdict_on_four_rounds(void) {
  Result result = expect_findings(block_in(northerly, 1), 4, 8784, "----");
  drop_result(&result);
}

int main(void) {
  // Grids this small gain nothing from more threads, and other scripts run beside this one.
  wind_limit_threads(1);
  the_excess_has_to_be_within_the_allowance();
  the_gusty_hours_have_to_be_within_the_allowance();
  a_worse_spot_stays_worse();
  no_allowance_gives_a_verdict_on_four_rounds();
}
