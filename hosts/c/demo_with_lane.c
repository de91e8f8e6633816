// The demo's own site has no narrow places. This runs it with the flats 3 m from the library, so that
// test/hosts.sh can read its advice.
#include "testing.h"

// The advice doesn't depend on the samples, so there's no need to wait for them.
static wind_Settings quick_settings(void) {
  wind_Settings settings = small_grid();
  settings.warmup_crossings = 1;
  settings.sampling_crossings = 0;
  return settings;
}

#define wind_default_settings quick_settings
#define main demo_main
#include "demo.c"
#undef main

int main(int argc, char **argv) {
  flats[2].y = flats[3].y = 53;
  spots[0].at = (wind_Point){40, 54.5};
  spots[1].at = (wind_Point){52, 54.5};
  return demo_main(argc, argv);
}
