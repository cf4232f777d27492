// Convex cost curves made of straight and quadratic pieces, and the cheapest way to share a load
// between them.

pub module

import ./fraction

pub type Fraction = fraction.Fraction
