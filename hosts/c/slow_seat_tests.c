// The studies that would make seat_tests.c too slow for the gate. slow/seats.sh runs them.
#include "seats.h"

static void a_wide_blocks_seats_are_worse_whatever_else_is_listed(void) {
  wind_Building block[] = {BOX(-30, 0, 30, 10)};
  wind_Spot spots[] = {SEAT(1, -9), SEAT(35, 5), SEAT(1, -101)};
  wind_Site site = {.proposed.buildings = LIST(block), .spots = LIST(spots), .winds = LIST(northerly)};
  expect_worse(site, wind_default_settings(), 1, 2);
  site.spots.size = 2;
  expect_worse(site, wind_default_settings(), 5, 2);
}

static void a_block_of_any_width_has_a_wake(void) {
  expect_wake(30, 10, 135);
  expect_wake(40, 20, 90);
  expect_wake(50, 6, 200);
  expect_wake(80, 12, 270);
}

int main(void) {
  a_block_of_any_width_has_a_wake();
  a_wide_blocks_seats_are_worse_whatever_else_is_listed();
  expect_jet_across_passage(wind_default_settings(), 5);
}
