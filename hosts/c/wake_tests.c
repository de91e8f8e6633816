// Checks that the default settings find a wake's gusts. slow_seat_tests.c has the larger blocks.
#include "seats.h"

static void the_seats_in_a_blocks_wake_are_ranked(void) {
  wind_Building deep[] = {BOX(-20, 0, 20, 20)}, thin[] = {BOX(0, -20, 10, 20)};
  wind_Spot by_deep[] = {SEAT(1, -9), SEAT(25, 5)}, by_thin[] = {SEAT(19, 1), SEAT(5, 25)};
  wind_Site sites[] = {
    {.proposed.buildings = LIST(deep), .spots = LIST(by_deep), .winds = LIST(northerly)},
    {.proposed.buildings = LIST(thin), .spots = LIST(by_thin), .winds = LIST(westerly)}};
  for (size_t i = 0; i < COUNT(sites); i++) expect_worse(sites[i], wind_default_settings(), 1, 2);
}

static void a_small_block_has_a_wake_in_any_direction(void) {
  for (int degrees = 0; degrees < 360; degrees += 90) expect_wake(16, 4, degrees);
  expect_wake(24, 6, 210);
}

int main(void) {
  a_small_block_has_a_wake_in_any_direction();
  the_seats_in_a_blocks_wake_are_ranked();
}
