// The site that the tests of rounds and of the allowance share, and their helpers.
#include "testing.h"

static wind_Building square[] = {BOX(0, 0, 10, 10)};

// D is under the square.
enum { A, B, C, D };
static wind_Spot spots[] = {{{5, 14}, 5.5}, {{14, 5}, 4}, {{40, 5}, 5.5}, {{5, 5}, 5.5}};
static wind_Wind rose[] = {{270, 3, 2000}, {0, 4, 500}, {270, 5, 1000}, {360, 8, 100}, {270, 20, 0}};

static inline wind_Site block_in(wind_Wind *winds, size_t count) {
  return (wind_Site){.proposed.buildings = LIST(square), .spots = LIST(spots), .winds = {winds, count, 0}};
}

static inline wind_Settings in_rounds(int64_t rounds, double sector) {
  wind_Settings settings = small_grid();
  settings.rounds = rounds;
  settings.sector = sector;
  return settings;
}

static inline wind_Tally tally_of(const wind_Report *report, wind_Stage stage, size_t spot, size_t wind) {
  const wind_SpotRating *both = &report->spots.data[spot];
  const wind_Rating *rating = stage == wind_Stage_existing ? &both->existing : &both->proposed;
  return rating->kind == wind_Rating_rated ? rating->rated.winds.data[wind] : (wind_Tally){0};
}

static inline bool is_same_tally(wind_Tally a, wind_Tally b) {
  return a.samples == b.samples && a.gusty == b.gusty && a.excess == b.excess && a.peak == b.peak;
}

static inline const wind_Field *field_in(const wind_Fields *fields, wind_Stage stage) {
  return stage == wind_Stage_existing ? &fields->existing : &fields->proposed;
}
