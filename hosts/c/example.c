#include <stdio.h>

#include "wind.h"

// A list is its items, their count, and a capacity of 0, which says that the items are ours.
#define LIST(items) {items, sizeof(items) / sizeof *(items), 0}

int main(void) {
  wind_Point shop[] = {{0, 6}, {16, 6}, {16, 20}, {0, 20}};
  wind_Point flats[] = {{0, -20}, {16, -20}, {16, -6}, {0, -6}};
  wind_Building before[] = {{LIST(shop)}}, after[] = {{LIST(shop)}, {LIST(flats)}};
  const char *names[] = {"Bench", "Bus stop"};
  wind_Spot spots[] = {{.at = {19, -13}, .comfort_limit = 4}, {.at = {9, 0}, .comfort_limit = 7}};
  wind_Wind winds[] = {{.from_degrees = 270, .speed = 5, .hours = 1000}};
  wind_Site site = {
    .existing.buildings = LIST(before), .proposed.buildings = LIST(after),
    .spots = LIST(spots), .winds = LIST(winds)};

  wind_Settings settings = wind_default_settings();
  wind_StudyOrProblem study = wind_Study_new(&site, &settings);
  if (study.kind == wind_StudyOrProblem_failed) {
    fputs("The site was refused.\n", stderr);
    return 1;
  }

  wind_Study_advance(&study.ok, INT64_MAX);
  wind_ReportOrNoResult report = wind_Study_report(&study.ok);
  wind_drop_Study(&study.ok);
  if (report.kind == wind_ReportOrNoResult_failed) {
    fputs("The air became unstable, so there's no rating.\n", stderr);
    return 1;
  }

  for (size_t place = 0; place < report.ok.ranking.size; place++) {
    int64_t i = report.ok.ranking.data[place];
    wind_SpotRating spot = report.ok.spots.data[i];
    printf("%s goes from %.0f gusty hours a year to %.0f.\n", names[i],
           spot.existing.rated.gusty_hours, spot.proposed.rated.gusty_hours);
  }

  // The ranking can miss a spot that the cells are too large for.
  for (size_t i = 0; i < report.ok.spots.size; i++) {
    wind_SpotRating spot = report.ok.spots.data[i];
    if (spot.existing.kind == wind_Rating_too_narrow || spot.existing_warning.is_some ||
        spot.proposed.kind == wind_Rating_too_narrow || spot.proposed_warning.is_some) {
      printf("%s needs smaller cells.\n", names[i]);
    }
  }
  wind_drop_Report(&report.ok);
}
