#include "lib/checkpoint_rt.c"
#include "lib/checkpoint_try.c"
