// What another project imports. src/takeoff.stet has the graph's calls.
pub module

import ./src/fraction
import ./src/refusal
import ./src/takeoff
import ./src/waste

pub type Graph = takeoff.Graph
pub type Reading = takeoff.Reading
pub type Fraction = fraction.Fraction
pub type State = waste.State
pub type Refusal = refusal.Refusal
pub type Word = refusal.Word
