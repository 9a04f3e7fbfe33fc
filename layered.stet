// Scores with ranked levels, where no lower level can outweigh a higher one.

pub module

part parts/levels
