// Runs the demo quickly enough for test/hosts.sh.
#include "testing.h"

#define wind_default_settings small_grid
#include "demo.c"
