// Decides whether contacts around a flat shape stop every small slide and turn.

pub module

import ./contact
import ./fraction
import ./point
import ./shape

pub type Fraction = fraction.Fraction
pub type Point = point.Point
pub type Shape = shape.Shape
pub type BadShape = shape.BadShape
pub type Contact = contact.Contact
pub type BadContact = contact.BadContact
pub type Role = contact.Role
pub type Fault = contact.Fault
