// Scores with ranked levels, where no lower level can outweigh a higher one.

pub module

import ./core/layer { Kind, Layer, Sign }

part parts/levels, parts/score, parts/arithmetic
