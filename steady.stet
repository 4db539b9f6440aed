// Steadies shaky video.

import ./format
