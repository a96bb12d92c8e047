// Failure steps 4 to 8, which judge a change by its names before the graph is touched.
part of takeoff

// What a change does to each name that it edits.
type Fate = defined(Kind) | deleted

fn Tables.check_names(self, edits: [Edit]) {
  var fates = Map<Str, Fate>(), faults = NameFaults {}
  for change in edits {
    fate: Fate = if change.entry is some(entry) {
      :defined(entry.definition.kind())
    } else {
      :deleted
    }

    if fates.put(change.name, fate) is not none { faults.note(:repeat, change.name) }
  }

  for change in edits {
    if @fault_in_edit(change, fates) is some(word) { faults.note(word, change.name) }
    for reference in change.references {
      if @fault_in_reference(reference, fates) is some(word) { faults.note(word, reference.name) }
    }
  }

  if faults.first is some(refusal) { fail refusal }
}

// Says what's wrong with deleting or replacing an entry, given the formulas that stay as they are.
fn Tables.fault_in_edit(self, change: Edit, fates: Map<Str, Fate>) -> Word? {
  id = @links.find(change.name) else return if change.entry is none { :unknown } else { none }
  word: Word = match fates[change.name] {
    :deleted => :in_use
    :defined(kind) => if kind == @kind_of(id) { return none } else { :kind }
  }

  if @links.users(id).all(user => fates.has(@links.name(user))) { none } else { word }
}

// Says what's wrong with a name in one of the change's own formulas.
fn Tables.fault_in_reference(self, reference: Reference, fates: Map<Str, Fate>) -> Word? {
  kind = match fates.get(reference.name) {
    some(:defined(new_kind)) => new_kind
    some(:deleted) => return :in_use  // If it never existed, its `del` is `unknown`, which wins.
    none => @kind_of(@links.find(reference.name) else return :unknown)
  }

  if kind == reference.kind { none } else { :kind }
}

fn Tables.kind_of(self, id: Id) -> Kind { entry_at(@entries, id).definition.kind() }

// Keeps the fault of the earliest step, and within that step, the least name.
type NameFaults { first: Refusal? = none }

fn NameFaults.note(edit self, word: Word, name: Str) {
  if @first is some(kept) and (Int(kept.word), kept.details[0][..]) <= (Int(word), name) { return }
  @first = Refusal.about(word, name)
}

fn Tables.check_count(self, edits: [Edit], limit: Size) {
  deleted = edits.count(change => change.entry is none)
  added = edits.count(change => @links.find(change.name) is none)
  if @links.count() + added - deleted > limit { fail Refusal { word: :limit } }
}
