// Matches identifiers that a spreadsheet has damaged back to a list of the true ones.

pub module

import ./damage
import ./numbers

pub type Precision = numbers.Precision

pub type Rounding = numbers.Rounding

pub type Width = damage.Width

pub type Kind = damage.Kind
pub type Step = damage.Step
pub type Chain = damage.Chain
