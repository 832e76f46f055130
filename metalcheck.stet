// A metal detector driver for packs of frozen shrimp.

pub module
