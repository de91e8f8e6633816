// The studies that would make seat_tests.c too slow for the gate. slow/seats.sh runs them.
#include "seats.h"

static void a_wide_blocks_seats_are_worse_whatever_else_is_listed(void) {
  wind_Building block[] = {BOX(-30, 0, 30, 10)};
  wind_Spot spots[] = {SEAT(1, -9), SEAT(35, 5), SEAT(1, -101)};
  expect_worse((wind_Site){.proposed.buildings = LIST(block), .spots = {spots, 2, 0}, .winds = LIST(northerly)}, 5, 2);
  expect_worse((wind_Site){.proposed.buildings = LIST(block), .spots = LIST(spots), .winds = LIST(northerly)}, 1, 2);
}

static void a_block_of_any_width_has_a_wake(void) {
  expect_wake(30, 10, 135);
  expect_wake(40, 20, 90);
  expect_wake(50, 6, 200);
  expect_wake(80, 12, 270);
}

int main(void) {
  a_block_of_any_width_has_a_wake();
  a_wide_blocks_seats_are_worse_whatever_else_is_listed();
}
