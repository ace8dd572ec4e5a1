# Removal
Caution: The oil may be hot.
Remove the drain plug and let the oil run out. Discard the sealing washer.
Remove the four cover screws.
Lift off the cover.
Remove and discard the gasket.
Pry out the seal. Discard the seal.
Remove the circlip, then pull the output gear from its shaft.
Inspect both bearings for pitting.
