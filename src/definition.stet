// What an entry is defined as, and the edits that define or delete one.
import ./deduction { Mode }
import ./formula { Formula, Literal }
import ./units { Dimension, Unit }

pub type Kind = quantity | rule

pub data Quantity { unit: Unit, formula: Formula, is_order: Bool }

// A rule whose mode has no threshold is given an area of 0.
pub type Definition = quantity(Quantity) | rule(mode: Mode, threshold: Literal)

pub fn Definition.kind(self) -> Kind {
  if self is :quantity(_) { :quantity } else { :rule }
}

// The declared dimension. A rule's is that of its threshold, which has to be an area.
pub fn Definition.dimension(self) -> Dimension {
  if self is :quantity(quantity) { quantity.unit.dimension() } else { units.area }
}

// `source` is the defining edit as it was written.
pub data Entry { definition: Definition, source: Text }

// A name in a formula, and the kind of entry that's needed where it stands.
pub data Reference { name: Str, kind: Kind }

pub data Edit {
  name: Str,
  entry: Entry?,                // This is none for `del`.
  references: List<Reference>,  // The formula's, in the order of their slots.
} where entry is not none or references.is_empty()
