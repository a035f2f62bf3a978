// Decides whether contacts around a flat shape stop every small slide and turn.

pub module

import ./fraction

pub type Fraction = fraction.Fraction
