# metalcheck

A metal detector driver for packs of frozen shrimp, as a Stet package.
