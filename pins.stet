// Decides whether contacts around a flat shape stop every small slide and turn.

pub module

import ./fraction
import ./point

pub type Fraction = fraction.Fraction
pub type Point = point.Point
