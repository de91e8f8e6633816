// What the tests of single seats share.
#include "testing.h"

#define SEAT(x, y) {{x, y}, 5.5}

// Two hedges with 3 m between their edges.
static inline wind_HedgeList gateway(void) {
  static wind_Point west[] = {{-20, 0}, {-2, 0}}, east[] = {{2, 0}, {20, 0}};
  static wind_Hedge hedges[] = {{LIST(west), 1, 0.1}, {LIST(east), 1, 0.1}};
  return (wind_HedgeList)LIST(hedges);
}

// Turns points clockwise about the origin, as a northerly turns to blow from so many degrees, and moves them.
static inline void turn(wind_Point *points, size_t count, double degrees, wind_Point offset) {
  double c = cos(degrees * M_PI / 180), s = sin(degrees * M_PI / 180);
  for (size_t i = 0; i < count; i++) {
    wind_Point p = points[i];
    points[i] = (wind_Point){p.x * c + p.y * s + offset.x, p.y * c - p.x * s + offset.y};
  }
}

static inline bool is_ranked(const wind_Report *report, int64_t spot) {
  for (size_t place = 0; place < report->ranking.size; place++) {
    if (report->ranking.data[place] == spot) return true;
  }
  return false;
}

// The first `count` spots have to be ranked and, from five rounds on, called worse.
static inline void expect_worse(wind_Site site, wind_Settings settings, int64_t rounds, size_t count) {
  settings.rounds = rounds;
  wind_Report report = finish_and_report(site, settings);
  for (size_t spot = 0; spot < count; spot++) {
    EXPECT(is_ranked(&report, spot));
    EXPECT(rounds < 5 || has_finding(&report.spots.data[spot], wind_Finding_worse));
  }
  wind_drop_Report(&report);
}

// Returns whether the layouts' fields differ in any cell. If they don't, nothing may be ranked.
static inline bool changes_the_wind(wind_Site site, wind_Settings settings) {
  wind_Study study = finish(site, settings);
  wind_Report report = report_of(&study);
  wind_Fields fields = fields_of(&study, 0);
  bool is_changed = !is_same_flow(&fields.existing, &fields.proposed);
  EXPECT(is_changed || report.ranking.size == 0);
  wind_drop_Fields(&fields);
  wind_drop_Report(&report);
  wind_drop_Study(&study);
  return is_changed;
}

// A block that faces the wind sheds eddies, which bring gusts to a seat 9 m behind it. A spot only
// measures the air, so listing another a width further downwind mustn't change that by much.
static inline void expect_wake(double width, double depth, double from_degrees) {
  double half = width / 2;
  wind_Point points[] = {{-half, 0}, {half, 0}, {half, depth}, {-half, depth}, {1, -9}, {1, -9 - width}};
  turn(points, COUNT(points), from_degrees, (wind_Point){0, 0});

  wind_Building block[] = {{{points, 4, 0}}};
  wind_Spot spots[] = {SEAT(points[4].x, points[4].y), SEAT(points[5].x, points[5].y)};
  wind_Wind winds[] = {{from_degrees, 5, 1000}};
  double peaks[2];
  for (size_t count = 1; count <= 2; count++) {
    wind_Report report = finish_and_report(
      (wind_Site){.proposed.buildings = LIST(block), .spots = {spots, count, 0}, .winds = LIST(winds)},
      wind_default_settings());
    EXPECT(is_ranked(&report, 0));
    peaks[count - 1] = report.spots.data[0].proposed.rated.peak_speed;
    wind_drop_Report(&report);
  }
  EXPECT(fabs(peaks[0] / peaks[1] - 1) < 0.15);
}

// Seats 2 m and 3 m from either wall of a passage of five cells are worse, wherever it falls among the cells.
static inline void expect_jet_across_passage(wind_Settings settings, int64_t rounds) {
  double moves[] = {0, 0.01, 0.5, 1, 1.5};
  for (size_t i = 0; i < COUNT(moves); i++) {
    double x = moves[i];
    wind_Building blocks[] = {BOX(x - 25, 0, x - 5, 20), BOX(x + 5, 0, x + 25, 20)};
    wind_Spot spots[] = {SEAT(x - 3, 10), SEAT(x - 2, 10), SEAT(x + 2, 10), SEAT(x + 3, 10)};
    wind_Site site = {.proposed.buildings = LIST(blocks), .spots = LIST(spots), .winds = LIST(northerly)};
    expect_worse(site, settings, rounds, COUNT(spots));
  }
}

// The proposal only draws a building again, with one more point along its first wall or with three.
static inline void expect_extra_points_to_change_nothing(wind_Settings settings) {
  wind_Point plain[] = {{0, 0}, {30, 10}, {24, 28}, {-6, 18}};
  wind_Point one_more[] = {{0, 0}, {9.9, 3.3}, {30, 10}, {24, 28}, {-6, 18}};
  wind_Point three_more[] = {{0, 0}, {0.6, 0.2}, {9.9, 3.3}, {20.1, 6.7}, {30, 10}, {24, 28}, {-6, 18}};
  wind_Building before[] = {{LIST(plain)}}, redrawn[] = {{LIST(one_more)}, {LIST(three_more)}};
  wind_Spot spots[12];
  for (int i = 0; i < 12; i++) spots[i] = (wind_Spot){{50 + i / 4 * 10, -5 + i % 4 * 10}, 5};

  for (size_t i = 0; i < COUNT(redrawn); i++) {
    wind_Site site = {
      .existing.buildings = LIST(before), .proposed.buildings = {&redrawn[i], 1, 0},
      .spots = LIST(spots), .winds = LIST(westerly)};
    EXPECT(!changes_the_wind(site, settings));
  }
}
