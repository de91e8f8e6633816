// The studies that would make seat_tests.c too slow for the gate. slow/seats.sh runs them.
#include "seats.h"

static void a_wide_blocks_seats_are_worse_whatever_else_is_listed(void) {
  wind_Building block[] = {BOX(-30, 0, 30, 10)};
  wind_Spot spots[] = {SEAT(1, -9), SEAT(35, 5), SEAT(1, -101)};
  expect_worse((wind_Site){.proposed.buildings = LIST(block), .spots = {spots, 2, 0}, .winds = LIST(northerly)}, 5, 2);
  expect_worse((wind_Site){.proposed.buildings = LIST(block), .spots = LIST(spots), .winds = LIST(northerly)}, 1, 2);
}

int main(void) {
  a_wide_blocks_seats_are_worse_whatever_else_is_listed();
}
