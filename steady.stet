// Steadies shaky video.

import ./format
import ./window
