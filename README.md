# emd
A Stet package that separates a signal into oscillations, from fast to slow, by empirical mode decomposition.
