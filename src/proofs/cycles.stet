// Why no entry with a level is on a cycle.
part of dependencies

proof fn levels_fall_along(dependencies: Dependencies, path: [Id], first: Int, last: Int) {
  require dependencies.is_path(path),
    0 <= first <= last < path.size,
    dependencies.level(path[first]) >= 0
  claim 0 <= dependencies.level(path[last]) <= dependencies.level(path[first]) - (last - first)

  if first < last {
    levels_fall_along(dependencies, path, first, last - 1)
    named_is_lower(dependencies.nodes, dependencies.levels, path[last - 1], path[last])
  }
}

pub proof fn none_with_a_level_names_itself(dependencies: Dependencies, id: Id) {
  require dependencies.level(id) >= 0
  claim not dependencies.names(id, id)

  if dependencies.names(id, id) {
    named_is_lower(dependencies.nodes, dependencies.levels, id, id)
  }
}

proof fn a_cycle_has_no_levels(dependencies: Dependencies, path: [Id]) {
  require dependencies.is_cycle(path)
  claim every id in path { dependencies.level(id) < 0 }

  if path.find_where(id => dependencies.level(id) >= 0) is some(at) {
    levels_fall_along(dependencies, path, at, path.size - 1)
  }
}
