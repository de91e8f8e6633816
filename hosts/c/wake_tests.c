// Checks that the default settings find a wake's gusts. With --slow, it tries the larger blocks.
#include "seats.h"

// A block that faces the wind sheds eddies, which bring gusts to a seat 9 m behind it. A spot only
// measures the air, so listing another a width further downwind mustn't change that by much.
static void expect_wake(double width, double depth, double from_degrees) {
  double half = width / 2;
  wind_Point points[] = {{-half, 0}, {half, 0}, {half, depth}, {-half, depth}, {1, -9}, {1, -9 - width}};
  turn(points, COUNT(points), from_degrees, (wind_Point){0, 0});

  wind_Building block[] = {{{points, 4, 0}}};
  wind_Spot spots[] = {SEAT(points[4].x, points[4].y), SEAT(points[5].x, points[5].y)};
  wind_Wind winds[] = {{from_degrees, 5, 1000}};
  double peaks[2];
  for (size_t count = 1; count <= 2; count++) {
    wind_Report report = finish_and_report(
      (wind_Site){.proposed.buildings = LIST(block), .spots = {spots, count, 0}, .winds = LIST(winds)},
      wind_default_settings());
    EXPECT(is_ranked(&report, 0));
    peaks[count - 1] = report.spots.data[0].proposed.rated.peak_speed;
    wind_drop_Report(&report);
  }
  EXPECT(fabs(peaks[0] / peaks[1] - 1) < 0.15);
}

static void the_seats_in_a_blocks_wake_are_ranked(void) {
  wind_Building deep[] = {BOX(-20, 0, 20, 20)}, thin[] = {BOX(0, -20, 10, 20)};
  wind_Spot by_deep[] = {SEAT(1, -9), SEAT(25, 5)}, by_thin[] = {SEAT(19, 1), SEAT(5, 25)};
  wind_Site sites[] = {
    {.proposed.buildings = LIST(deep), .spots = LIST(by_deep), .winds = LIST(northerly)},
    {.proposed.buildings = LIST(thin), .spots = LIST(by_thin), .winds = LIST(westerly)}};
  for (size_t i = 0; i < COUNT(sites); i++) expect_worse(sites[i], wind_default_settings(), 1, 2);
}

static void a_small_block_has_a_wake_in_any_direction(void) {
  for (int degrees = 0; degrees < 360; degrees += 90) expect_wake(16, 4, degrees);
  expect_wake(24, 6, 210);
}

static void a_wide_blocks_seats_are_worse_whatever_else_is_listed(void) {
  wind_Building block[] = {BOX(-30, 0, 30, 10)};
  wind_Spot spots[] = {SEAT(1, -9), SEAT(35, 5), SEAT(1, -101)};
  wind_Site site = {.proposed.buildings = LIST(block), .spots = LIST(spots), .winds = LIST(northerly)};
  expect_worse(site, wind_default_settings(), 1, 2);
  site.spots.size = 2;
  expect_worse(site, wind_default_settings(), 5, 2);
}

static void a_block_of_any_width_has_a_wake(void) {
  expect_wake(30, 10, 135);
  expect_wake(40, 20, 90);
  expect_wake(50, 6, 200);
  expect_wake(80, 12, 270);
}

int main(int argc, char **argv) {
  if (wants_slow_tests(argc, argv)) {
    a_block_of_any_width_has_a_wake();
    a_wide_blocks_seats_are_worse_whatever_else_is_listed();
    return 0;
  }

  a_small_block_has_a_wake_in_any_direction();
  the_seats_in_a_blocks_wake_are_ranked();
}
