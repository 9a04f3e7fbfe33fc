// Scores with ranked levels, where no lower level can outweigh a higher one.

pub module

import ./core/layer { Kind, Layer, Sign, count_at, total_of }

part parts/levels, parts/score, parts/arithmetic, parts/order, parts/comparison, parts/flatten
part proofs/flatten
