// Steadies shaky video.
