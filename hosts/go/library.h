#include "lib/quiettrack.h"

// The header defines these types' names as macros too. With those, cgo makes a different Go type for
// each file that uses one, and then refuses the package.
#undef quiettrack_Text
#undef quiettrack_ProgressList
#undef quiettrack_BestSlotList
#undef quiettrack_FinderTaken
