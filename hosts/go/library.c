// cgo only compiles the C files in the package's own folder, so this brings in the generated ones.
#include "built/joiner_rt.c"
#include "built/joiner_try.c"
