// Fits many variants in one fixed-width word.

pub module
