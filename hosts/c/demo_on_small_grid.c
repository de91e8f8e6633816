// Runs the demo quickly enough for test/hosts.sh. slow/demo.sh runs it at the defaults.
#include "testing.h"

#define wind_default_settings small_grid
#include "demo.c"
