// Convex cost curves made of straight and quadratic pieces, and the cheapest way to share a load
// between them.

pub module

import ./curve
import ./fraction
import ./piece
import ./pool
import ./rational

pub type Rational = rational.Rational

pub type Fraction = fraction.Fraction
pub type Piece = piece.Piece
pub type Curve = curve.Curve
pub type Point = curve.Point
pub type Offer = curve.Offer
pub type Range = curve.Range
pub type Refusal = curve.Refusal
pub type StepRefusal = curve.StepRefusal
pub type Pool = pool.Pool
pub type Split = pool.Split
pub type StepSplit = pool.StepSplit
pub type OutOfRange = pool.OutOfRange
