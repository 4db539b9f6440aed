// Steadies shaky video.

import ./format
import ./warp
import ./consensus
