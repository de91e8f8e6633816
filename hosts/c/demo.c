// A small map tool. It asks what a block of flats on a car park would do to the seats around it.
//
// Usage: demo [--rounds N] [PICTURE.ppm]
// With five rounds or more, it also says how sure each change is.
// The picture shows the gusts of the first wind, with the existing streets on the left.
#include <stdio.h>
#include <stdlib.h>
#include <string.h>

#include "wind.h"

#define COUNT(items) (sizeof(items) / sizeof *(items))
// A capacity of 0 tells the library that the items are ours.
#define LIST(items) {items, COUNT(items), 0}

static wind_Point library[] = {{10, 56}, {50, 56}, {50, 80}, {30, 80}, {30, 72}, {10, 72}};
static wind_Point shops[] = {{76, 8}, {100, 8}, {100, 22}, {76, 22}};
static wind_Point flats[] = {{14, 2}, {34, 2}, {50, 42}, {30, 42}};
static wind_Point garden_hedge[] = {{66, 62}, {66, 84}, {90, 84}};

static wind_Building buildings_now[] = {{LIST(library)}, {LIST(shops)}};
static wind_Building buildings_after[] = {{LIST(library)}, {LIST(shops)}, {LIST(flats)}};
static wind_Hedge hedges[] = {{.path = LIST(garden_hedge), .width = 1.5, .porosity = 0.3}};

static const char *spot_names[] = {"Bus stop", "Cafe tables", "Garden bench", "Shop doors", "Car park bench"};
static wind_Spot spots[] = {
  {.at = {45, 49}, .comfort_limit = 6},
  {.at = {52, 22}, .comfort_limit = 4},
  {.at = {75, 75}, .comfort_limit = 4},
  {.at = {86, 27}, .comfort_limit = 6},
  {.at = {30, 20}, .comfort_limit = 4},
};

static wind_Wind winds[] = {
  {.from_degrees = 270, .speed = 4.5, .hours = 2600},
  {.from_degrees = 225, .speed = 4.0, .hours = 2100},
  {.from_degrees = 45, .speed = 3.0, .hours = 1200},
};

static void print_hours(const wind_Rating *rating) {
  if (rating->kind == wind_Rating_rated) printf("%9.0f", rating->rated.gusty_hours);
  else printf("%9s", rating->kind == wind_Rating_indoors ? "indoors" : "no room");
}

static void print_report(const wind_Report *report) {
  printf("%-18s%9s%9s\n", "Gusty hours a year", "existing", "proposed");
  for (size_t i = 0; i < report->spots.size; i++) {
    printf("%-18s", spot_names[i]);
    print_hours(&report->spots.data[i].existing);
    print_hours(&report->spots.data[i].proposed);
    printf("\n");
  }

  printf("\n%s\n", report->ranking.size ? "Worth a fuller study:" : "No spot gets worse.");
  for (size_t place = 0; place < report->ranking.size; place++) {
    int64_t spot = report->ranking.data[place];
    double from = winds[report->spots.data[spot].worst_wind.value].from_degrees;
    printf("%zu. %s, mostly in wind from %.0f degrees\n", place + 1, spot_names[spot], from);
  }
}

static void print_verdicts(const wind_Report *report) {
  static const char *findings[] = {
    [wind_Finding_worse] = "worse", [wind_Finding_no_worse] = "no worse", [wind_Finding_unsure] = "unsure"};

  bool has_heading = false;
  for (size_t i = 0; i < report->spots.size; i++) {
    if (!report->spots.data[i].verdict.is_some) continue;
    if (!has_heading) printf("\n%-18s%9s%13s  %s\n", "Gusty hours a year", "rise", "uncertainty", "verdict");
    has_heading = true;

    wind_Verdict verdict = report->spots.data[i].verdict.value;
    printf("%-18s%9.1f%13.1f  %s\n", spot_names[i], verdict.rise, verdict.uncertainty, findings[verdict.finding]);
  }
}

// Says why the cells are too large for a spot in one layout. Returns false if they aren't.
static bool print_doubt(const char *spot, const char *layout, const wind_Rating *rating, wind_WarningOrNone warning) {
  bool is_cramped = rating->kind == wind_Rating_too_narrow;
  if (is_cramped) printf("\n%s (%s) is in too narrow a place to rate.", spot, layout);
  if (warning.is_some) printf("\n%s (%s) is near a narrow gap of %.2f m.", spot, layout, warning.value.gap_length);
  return is_cramped || warning.is_some;
}

static void print_doubts(const wind_Report *report) {
  bool has_doubts = false;
  for (size_t i = 0; i < report->spots.size; i++) {
    const wind_SpotRating *spot = &report->spots.data[i];
    has_doubts |= print_doubt(spot_names[i], "existing", &spot->existing, spot->existing_warning);
    has_doubts |= print_doubt(spot_names[i], "proposed", &spot->proposed, spot->proposed_warning);
  }

  if (has_doubts) printf("\nGusts may be missed there. Run it again with smaller cells, five across each gap.\n");
}

static bool has_spot(const wind_Field *field, int64_t column, int64_t row) {
  for (size_t i = 0; i < COUNT(spots); i++) {
    double east = spots[i].at.x - field->origin.x - (column + 0.5) * field->cell_size;
    double north = spots[i].at.y - field->origin.y - (row + 0.5) * field->cell_size;
    if (east * east + north * north <= 2 * field->cell_size * field->cell_size) return true;
  }
  return false;
}

// Air that's calmer than the open wind is blue, and air that's faster is red.
static void draw_cell(FILE *out, const wind_Field *field, int64_t column, int64_t row) {
  const wind_FlowCell *cell = &field->cells.data[row * field->columns + column];
  double ratio = cell->peak_speed / winds[0].speed;
  double strength = ratio < 1 ? 1 - ratio : ratio < 3 ? (ratio - 1) / 2 : 1;
  int pale = (int)(250 - 220 * strength), deep = (int)(250 - 70 * strength);
  if (has_spot(field, column, row)) fprintf(out, "%c%c%c", 0, 170, 60);
  else if (cell->is_solid) fprintf(out, "%c%c%c", 50, 50, 50);
  else fprintf(out, "%c%c%c", ratio < 1 ? pale : deep, pale, ratio < 1 ? deep : pale);
}

static bool save_picture(const wind_Fields *fields, const char *path) {
  FILE *out = fopen(path, "wb");
  if (!out) return false;

  int64_t columns = fields->existing.columns, rows = fields->existing.rows;
  fprintf(out, "P6 %d %d 255\n", (int)(2 * columns), (int)rows);
  for (int64_t row = rows - 1; row >= 0; row--) {
    for (int64_t column = 0; column < columns; column++) draw_cell(out, &fields->existing, column, row);
    for (int64_t column = 0; column < columns; column++) draw_cell(out, &fields->proposed, column, row);
  }

  bool is_written = !ferror(out);
  return fclose(out) == 0 && is_written;
}

// Runs the study to its end, and returns the program's exit code.
static int run(wind_Study *study, const char *picture) {
  // A tool with a window would show wind_Study_progress between these calls, or let the user cancel.
  wind_Status status;
  do status = wind_Study_advance(study, 2000);
  while (status.kind == wind_Status_running);

  if (status.kind == wind_Status_unstable) {
    fprintf(stderr, "No rating: the wind from %.0f degrees became unstable.\n", winds[status.unstable.wind].from_degrees);
    return 1;
  }

  // A finished study always has a report, and fields for each of its winds.
  wind_Report report = wind_Study_report(study).ok;
  print_report(&report);
  print_verdicts(&report);
  print_doubts(&report);
  wind_drop_Report(&report);
  if (!picture) return 0;

  wind_Fields fields = wind_Study_fields(study, 0).ok;
  bool is_saved = save_picture(&fields, picture);
  if (!is_saved) perror(picture);
  wind_drop_Fields(&fields);
  return is_saved ? 0 : 1;
}

// Returns false if the arguments aren't as the usage says. The library checks the number's range.
static bool read_arguments(int argc, char **argv, int64_t *rounds, const char **picture) {
  for (int i = 1; i < argc; i++) {
    if (strcmp(argv[i], "--rounds") == 0) {
      if (++i == argc) return false;
      char *end;
      *rounds = strtoll(argv[i], &end, 10);
      if (end == argv[i] || *end) return false;
    } else {
      if (*picture) return false;
      *picture = argv[i];
    }
  }
  return true;
}

int main(int argc, char **argv) {
  wind_Site site = {
    .existing = {.buildings = LIST(buildings_now), .hedges = LIST(hedges)},
    .proposed = {.buildings = LIST(buildings_after), .hedges = LIST(hedges)},
    .spots = LIST(spots),
    .winds = LIST(winds),
  };
  wind_Settings settings = wind_default_settings();
  const char *picture = NULL;
  if (!read_arguments(argc, argv, &settings.rounds, &picture)) {
    fprintf(stderr, "Usage: demo [--rounds N] [PICTURE.ppm]\n");
    return 2;
  }

  wind_StudyOrProblem study = wind_Study_new(&site, &settings);
  if (study.kind == wind_StudyOrProblem_failed) {
    wind_Text why = wind_describe(&study.failed);
    fprintf(stderr, "Can't study this site: %.*s.\n", (int)why.size, why.data);
    wind_drop_Text(&why);
    return 1;
  }

  int code = run(&study.ok, picture);
  wind_drop_Study(&study.ok);
  return code;
}
