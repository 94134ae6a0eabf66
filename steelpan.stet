// Fits decaying sine waves to a struck steelpan note.
