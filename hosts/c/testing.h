// What the C tests share.
#include <math.h>
#include <stdio.h>
#include <stdlib.h>
#include <string.h>

#include "wind.h"

#define COUNT(items) (sizeof(items) / sizeof *(items))
#define LIST(items) {items, COUNT(items), 0}
#define BOX(west, south, east, north) \
  {{(wind_Point[]){{west, south}, {east, south}, {east, north}, {west, north}}, 4, 0}}

#define EXPECT(condition) \
  do { \
    if (!(condition)) { \
      fprintf(stderr, "%s, line %d: expected %s\n", __func__, __LINE__, #condition); \
      exit(1); \
    } \
  } while (0)

__attribute__((unused)) static wind_Wind northerly[] = {{0, 5, 1000}}, westerly[] = {{270, 5, 1000}};

// About ten times as quick as the defaults, for tests that don't need every wake to be found.
static inline wind_Settings small_grid(void) {
  wind_Settings settings = wind_default_settings();
  settings.margin = 1;
  return settings;
}

// Quicker still, with only a few cells around the site.
static inline wind_Settings no_margin(void) {
  wind_Settings settings = wind_default_settings();
  settings.margin = 0;
  return settings;
}

static inline wind_Study begin(wind_Site site, wind_Settings settings) {
  wind_StudyOrProblem study = wind_Study_new(&site, &settings);
  EXPECT(study.kind == wind_StudyOrProblem_ok);
  return study.ok;
}

// Returns a study that has run stably to its end.
static inline wind_Study finish(wind_Site site, wind_Settings settings) {
  wind_Study study = begin(site, settings);
  EXPECT(wind_Study_advance(&study, INT64_MAX).kind == wind_Status_finished);
  return study;
}

static inline wind_Report report_of(const wind_Study *study) {
  wind_ReportOrNoResult report = wind_Study_report(study);
  EXPECT(report.kind == wind_ReportOrNoResult_ok);
  return report.ok;
}

// For a test that needs nothing from a study but its report.
static inline wind_Report finish_and_report(wind_Site site, wind_Settings settings) {
  wind_Study study = finish(site, settings);
  wind_Report report = report_of(&study);
  wind_drop_Study(&study);
  return report;
}

static inline wind_Fields fields_of(const wind_Study *study, int64_t wind) {
  wind_FieldsOrNoResult fields = wind_Study_fields(study, wind);
  EXPECT(fields.kind == wind_FieldsOrNoResult_ok);
  return fields.ok;
}

static inline bool is_same_flow(const wind_Field *first, const wind_Field *second) {
  if (first->cells.size != second->cells.size) return false;
  for (size_t i = 0; i < first->cells.size; i++) {
    wind_FlowCell a = first->cells.data[i], b = second->cells.data[i];
    if (a.east != b.east || a.north != b.north || a.peak_speed != b.peak_speed) return false;
    if (a.is_solid != b.is_solid) return false;
  }
  return true;
}

// Hours are compared to the nearest tenth.
static inline bool is_about(double hours, double expected) { return fabs(hours - expected) <= 0.05; }

static inline bool has_finding(const wind_SpotRating *spot, wind_Finding finding) {
  return spot->verdict.is_some && spot->verdict.value.finding == finding;
}

static inline bool warns_of(wind_WarningOrNone warning, double gap_length) {
  return warning.is_some && warning.value.gap_length == gap_length;
}
