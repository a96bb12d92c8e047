// Renames an entry (R14). Formulas, links and totals know it by its id, so only its name and the
// text of the edits that mention it have to change.
part of takeoff

fn Tables.rename(edit self, id: Id, new_name: Str) {
  proved require @is_sound(),
    @dependencies.name_of(id) is not none,
    @dependencies.find(new_name) is none
  claim @is_sound()
  claim if fails { identical(self, old self) } else { @has_renamed(id, new_name, old self) }

  // A sum isn't among a member's users, so renaming one member doesn't visit the rest of its group.
  var rewritten = List<(Id, Source)>()
  for other in @dependencies.users(id).keys() + [id] {
    source = entry_at(@entries, other).source.renamed(@dependencies.name(id), new_name)

    // An edit that's longer than a line would make a dump that can't be read back (P7).
    if source.text.size > max_line_bytes { fail Refusal { word: :limit } }
    rewritten.push((other, source))
  }

  for (other, source) in take rewritten {
    invariant @has_definitions_of(old self)

    edit entry = @entries[other] else panic("an id that's in use has an entry")
    entry.source = source
  }

  @dependencies.rename(id, new_name)
  proof same_links_have_no_cycle(old self, self)
  proof all_stay_right(old self, self)
  proof same_parts_count_nothing_twice(old self, self)
}
