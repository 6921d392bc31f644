// Reads labels such as "under 18", "18–24", "25 to <40" and "65+" as one set of bands.

pub module

must only panic explicitly

import ./src/number

pub type Units = number.Units

pub type Number = number.Number
pub type NumberError = number.NumberError
