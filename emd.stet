// Separates a signal into oscillations, from fast to slow, by empirical mode decomposition.

pub module
