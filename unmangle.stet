// Matches identifiers that a spreadsheet has damaged back to a list of the true ones.

pub module

import ./damage
import ./dates
import ./numbers

pub type Kind = damage.Kind
pub type Chain = damage.Chain
pub type Step = damage.Step
pub type Width = damage.Width
pub type Rounding = numbers.Rounding
pub type Precision = numbers.Precision
pub type DateConversion = dates.DateConversion
pub type DateOrder = dates.DateOrder
pub type DateStyle = dates.DateStyle
