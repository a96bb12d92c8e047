// The library: a graph of named quantities, deduction rules and groups. Every call that's refused
// fails with a Refusal, and leaves the graph as it was.
part takeoff/names, takeoff/change, takeoff/patches, takeoff/checks, takeoff/values, takeoff/routes
part takeoff/rename, takeoff/soundness, takeoff/terms
part proofs/patches, proofs/routes, proofs/soundness

import ./definition { Definition, Edit, Entry, Kind, Quantity, Reference, Role }
import ./dependencies { Dependencies, Id, Links, Sweep }
import ./dimensions
import ./evaluation { Input, Rule, Value }
import ./fraction { Fraction }
import ./journal { Journal }
import ./parser
import ./ratio { Ratio }
import ./refusal { Refusal, Word }
import ./source { Source }
import ./totals { Share, Total, Totals }
import ./units { Dimension, Unit }
import ./waste { State }

pub const max_line_bytes = 65_536
const max_entries = 100_000
const no_amount = Fraction(0)

pub type Graph { tables: Tables }
  claim @tables.is_sound()

// What a graph keeps. This is a type of its own so that a change can pass it around while it's half
// made. The lists are indexed by the ids of `dependencies`. An id that isn't in use has no entry.
type Tables {
  dependencies: Dependencies,
  entries: List<Entry?> = [],
  states: Journal<State>,
  values: Journal<Value>,
  totals: Totals,
  order_lines: Map<Id, Unit>,  // Each one's declared unit, so that listing them needs no search.
}

// A quantity's exact value, measured in `unit`.
pub data Reading { name: Text, value: Fraction, unit: Text, state: State }

pub fn Graph.new() -> Graph {
  Graph {
    tables: Tables {
      dependencies: Dependencies(),
      states: Journal.new(),
      values: Journal.new(),
      totals: Totals(),
      order_lines: Map(),
    },
  }
}

// Applies one or more edits, separated by `;`. Returns the names worked out, in graph order.
pub fn Graph.apply(edit self, change: Str) -> List<Text> fails Refusal uses nothing {
  claim if fails { @tables.is_same_takeoff(old @tables) }
  claim if succeeds and parser.parse_change(change) returns edits {
    @tables.has_applied(edits, old @tables)
  }

  if change.size > max_line_bytes { fail Refusal { word: :limit } }
  edits = parser.parse_change(change)
  @tables.check_names(edits)
  @tables.check_count(edits, max_entries)
  @tables.apply_edits(edits)
}

// Gives an entry of any kind another name, in each edit that mentions it too. This works nothing
// out.
pub fn Graph.rename(edit self, old_name: Str, new_name: Str) fails Refusal uses nothing {
  claim if fails { identical(self, old self) }
  claim if succeeds {
    (old @tables).dependencies.find(old_name) is some(id)
      and @tables.has_renamed(id, new_name, old @tables)
  }

  // No other entry is replaced, and no second copy is left to be ordered twice.
  claim if succeeds {
    (old @tables).dependencies.find(new_name) is none
      and @tables.dependencies.find(old_name) is none
  }

  parser.check_name(old_name)
  parser.check_name(new_name)
  id = @tables.dependencies.find(old_name) else fail Refusal.about(:unknown, old_name)
  if @tables.dependencies.find(new_name) is not none { fail Refusal.about(:taken, new_name) }
  @tables.rename(id, new_name)
}

// Reads a quantity in the unit that's asked for, or else in its declared unit.
pub fn Graph.get(self, name: Str, unit: Str? = none) -> Reading fails Refusal uses nothing {
  claim if succeeds {
    @tables.dependencies.find(name) is some(id) and @tables.states.items.get(id) == result.state
  }

  (id, shown) = @tables.look_up(name, :quantity, unit)
  @tables.reading(id, shown)
}

// Reads each member of a group, by name, in the unit that's asked for, or else in the group's.
pub fn Graph.members(self, group: Str, unit: Str? = none) -> List<Reading> fails Refusal
    uses nothing {
  (id, shown) = @tables.look_up(group, :group, unit)
  var readings = @tables.dependencies.members(id).map(member => @tables.reading(member, shown))
  readings.sort_by(line => line.name[..])
  readings
}

// Reads each order line in its declared unit, by name.
pub fn Graph.orders(self) -> List<Reading> uses nothing {
  claim result.size == @tables.order_lines.size and every line in result { line.state == :wasted }

  var readings = List<Reading>()
  for id, unit in @tables.order_lines {
    invariant every line in readings { line.state == :wasted }

    prove @tables.is_right(id)
    readings.push(@tables.reading(id, unit))
  }

  readings.sort_by(line => line.name[..])
  readings
}

// Reads each quantity that isn't an order line and that no order line depends on, by name.
pub fn Graph.loose(self) -> List<Reading> uses nothing {
  ordered = @tables.dependencies.reached_from(@tables.order_lines.keys())
  var readings = List<Reading>()
  for id, entry in @tables.entries {
    if entry?.definition is some(:quantity(quantity)) and not ordered.has(id) {
      readings.push(@tables.reading(id, quantity.unit))
    }
  }

  readings.sort_by(line => line.name[..])
  readings
}

// Returns each entry's defining edit, in graph order.
pub fn Graph.dump(self) -> List<Text> uses nothing {
  @tables.dependencies.in_graph_order().map(id => entry_at(@tables.entries, id).source.text)
}

// Returns the entry that a query is about, and the unit to answer in.
fn Tables.look_up(self, name: Str, kind: Kind, unit: Str?) -> (Id, Unit) {
  parser.check_name(name)
  asked: Unit? = if unit is some(text) { parser.parse_unit(text) } else { none }
  id = @dependencies.find(name) else fail Refusal.about(:unknown, name)
  declared = match (kind, entry_at(@entries, id).definition) {
    (:quantity, :quantity(quantity)) => quantity.unit
    (:group, :group(group_unit, _)) => group_unit
    else => fail Refusal.about(:kind, name)
  }

  shown = asked else declared
  if shown.dimension() != declared.dimension() { fail Refusal.about(:unit, name) }
  (id, shown)
}

fn Tables.reading(self, id: Id, unit: Unit) -> Reading {
  :amount(value) = @values.items[id] else panic("a quantity's value is an amount")
  Reading {
    name: @dependencies.name(id),
    value: unit.from_base(value),
    unit: unit.text(),
    state: @states.items[id],
  }
}

fn entry_at(entries: [Entry?], id: Id) -> read Entry {
  entries[id] else panic("an id that's in use has an entry")
}
