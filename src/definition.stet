// What an entry is defined as, and the edits that define or delete one.
import ./deduction { Mode }
import ./formula { Formula, Literal }
import ./source { Source }
import ./units { Dimension, Unit }
import ./waste { State }

pub type Kind = quantity | rule | group

pub data Quantity { unit: Unit, formula: Formula, is_order: Bool }

// A rule whose mode has no threshold is given an area of 0.
pub type Definition =
  | quantity(Quantity)
  | rule(mode: Mode, threshold: Literal)
  | group(unit: Unit, state: State)

pub fn Definition.kind(self) -> Kind {
  match self {
    :quantity(_) => :quantity
    :rule(_, _) => :rule
    :group(_, _) => :group
  }
}

// The declared dimension. A rule's is that of its threshold, which has to be an area.
pub fn Definition.dimension(self) -> Dimension {
  match self {
    :quantity(quantity) => quantity.unit.dimension()
    :rule(_, _) => units.area
    :group(unit, _) => unit.dimension()
  }
}

// `source` is the defining edit as it was written, with any renames since.
pub data Entry { definition: Definition, source: Source }

// What a name is used as, and the kind of entry that's needed there.
pub table Role | kind: Kind {
  quantity     | :quantity
  rule         | :rule
  sum          | :group
  into         | :group
}

pub data Reference { name: Str, role: Role }

pub data Edit {
  name: Str,
  entry: Entry?,                // This is none for `del`.
  references: List<Reference>,  // The formula's, by slot, and then the groups after `into`.
} where entry is not none or references.is_empty()
