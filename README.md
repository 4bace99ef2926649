# Time With Honest Bounds

A UDP time server that answers with the earliest and the latest that the time could be.
