// Failure steps 4 to 8, which judge a change by its names before the graph is touched.
part of takeoff

// What a change does to each name that it edits.
type Fate = defined(Kind) | deleted

// No name is edited twice, and each name that's used exists or is edited.
spec fn Tables.can_take(self, edits: [Edit]) -> Bool {
  are_distinct(edits) and every change in edits { @knows_names(change.references, edits) }
}

spec fn are_distinct(edits: [Edit]) -> Bool {
  every i, change in edits {
    every j in 0..i { edits[j].name != change.name }
  }
}

spec fn Tables.knows_names(self, references: [Reference], edits: [Edit]) -> Bool {
  every reference in references {
    @dependencies.find(reference.name) is not none
      or any change in edits { change.name == reference.name }
  }
}

fn Tables.check_names(self, edits: [Edit]) {
  claim if succeeds { @can_take(edits) }

  var fates = Map<Str, Fate>(), faults = NameFaults {}
  for done, change in edits {
    invariant every name, _ in fates {
      any other in edits[..done] { other.name == name }
    }

    invariant every other in edits[..done] { fates.has(other.name) }
    invariant faults.first is not none or are_distinct(edits[..done])

    fate: Fate = if change.entry is some(entry) {
      :defined(entry.definition.kind())
    } else {
      :deleted
    }

    if fates.put(change.name, fate) is not none { faults.note(:repeat, change.name) }
    faults.note_repeated_groups(change.references)
  }

  for done, change in edits {
    invariant faults.first is not none or are_distinct(edits)
    invariant faults.first is not none
      or every other in edits[..done] { @knows_names(other.references, edits) }

    if @fault_in_edit(change, fates) is some(word) { faults.note(word, change.name) }
    spec had_fault = faults.first is not none
    for at, reference in change.references {
      invariant faults.first is not none
        or (not had_fault and @knows_names(change.references[..at], edits))

      if @fault_in_reference(reference, fates) is some(word) { faults.note(word, reference.name) }
    }
  }

  if faults.first is some(refusal) { fail refusal }
}

// Says what's wrong with deleting or replacing an entry, given the entries that stay as they are.
fn Tables.fault_in_edit(self, change: Edit, fates: Map<Str, Fate>) -> Word? {
  id = @dependencies.find(change.name)
    else return if change.entry is none { :unknown } else { none }
  word: Word = match fates[change.name] {
    :deleted => :in_use
    :defined(kind) => if kind == @kind_of(id) { return none } else { :kind }
  }

  if @dependencies.users(id).all(user => fates.has(@dependencies.name(user))) { none } else { word }
}

// Says what's wrong with a name that one of the change's own edits uses.
fn Tables.fault_in_reference(self, reference: Reference, fates: Map<Str, Fate>) -> Word? {
  kind = match fates.get(reference.name) {
    some(:defined(new_kind)) => new_kind
    some(:deleted) => return :in_use  // If it never existed, its `del` is `unknown`, which wins.
    none => @kind_of(@dependencies.find(reference.name) else return :unknown)
  }

  if kind == reference.role.kind { none } else { :kind }
}

fn Tables.kind_of(self, id: Id) -> Kind { entry_at(@entries, id).definition.kind() }

// Keeps the fault of the earliest step, and within that step, the least name.
type NameFaults { first: Refusal? = none }

fn NameFaults.note(edit self, word: Word, name: Str) {
  if @first is some(kept) and (Int(kept.word), kept.details[0][..]) <= (Int(word), name) { return }
  @first = Refusal.about(word, name)
}

fn NameFaults.note_repeated_groups(edit self, references: [Reference]) {
  var listed = Set<Str>()
  for reference in references {
    if reference.role == :into and not listed.add(reference.name) { @note(:repeat, reference.name) }
  }
}

fn Tables.check_count(self, edits: [Edit], limit: Size) {
  deleted = edits.count(change => change.entry is none)
  added = edits.count(change => @dependencies.find(change.name) is none)
  if @dependencies.count() + added - deleted > limit { fail Refusal { word: :limit } }
}
