#include "lib/quiettrack_rt.c"
#include "lib/quiettrack_try.c"
