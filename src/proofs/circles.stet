// Shows that the search settles each action with the right answer.
part of circles

spec fn is_sound(waits: [List<Link>], search: Search) -> Bool {
  are_in_range(waits)
    and marks_fit(waits, search.marks, search.path)
    and starts_fit(search.path, search.starts)
    and leads_fit(waits, search.path, search.leads)
    and is_a_chain(waits, search.path, search.starts)
    and misses_no_wait(waits, search)
    and are_settled_rightly(waits, search.marks)
}

spec fn marks_fit(waits: [List<Link>], marks: [Mark], path: [Size]) -> Bool {
  marks.size == waits.size
    and (every place in 0..path.size {
      path[place] < marks.size and marks[path[place]] is :on_path(its) and its == place
    })
    and (every at in 0..marks.size {
      if marks[at] is :on_path(place) { place < path.size and path[place] == at }
    })
}

spec fn starts_fit(path: [Size], starts: [Size]) -> Bool {
  (path.is_empty() or starts.first() == 0) and every later in 0..starts.size {
    starts[later] < path.size and every earlier in 0..later { starts[earlier] < starts[later] }
  }
}

spec fn leads_fit(waits: [List<Link>], path: [Size], leads: [Lead]) -> Bool {
  every later in 0..leads.size {
    leads[later].from < path.size
      and path[leads[later].from] < waits.size
      and has_link_to(waits[path[leads[later].from]], leads[later].to)
      and every earlier in 0..later { leads[earlier].from <= leads[later].from }
  }
}

// Each action on the path leads to the next, and back too unless that starts a group.
spec fn is_a_chain(waits: [List<Link>], path: [Size], starts: [Size]) -> Bool {
  every place in 1..path.size {
    leads_to(waits, path[place - 1], path[place])
      and (is_start(starts, place) or leads_to(waits, path[place], path[place - 1]))
  }
}

spec fn is_start(starts: [Size], place: Int) -> Bool {
  any start in starts { start == place }
}

// Each wait of an action on the path is still a lead, or is known not to go to an earlier group.
spec fn misses_no_wait(waits: [List<Link>], search: Search) -> Bool {
  every place in 0..search.path.size {
    search.path[place] < waits.size and every wait in waits[search.path[place]] {
      is_lead(search.leads, place, wait.on) or is_taken(search.marks, search.starts, place, wait.on)
    }
  }
}

spec fn is_lead(leads: [Lead], from: Int, to: Int) -> Bool {
  any lead in leads { lead.from == from and lead.to == to }
}

spec fn is_taken(marks: [Mark], starts: [Size], from: Int, to: Int) -> Bool {
  0 <= to < marks.size and match marks[to] {
    :unseen => false
    :on_path(place) => every start in starts { start <= place or from < start }
    :settled(_) => true
  }
}

spec fn are_settled_rightly(waits: [List<Link>], marks: [Mark]) -> Bool {
  marks.size == waits.size and every at in 0..marks.size {
    if marks[at] is :settled(is_in_circle) {
      is_in_circle == leads_back(waits, at)
        and every wait in waits[at] { wait.on < marks.size and marks[wait.on] is :settled(_) }
    }
  }
}

spec fn forgets_nothing(before: [Mark], after: [Mark]) -> Bool {
  before.size == after.size
    and every at in 0..before.size { before[at] is :unseen or after[at] is not :unseen }
}

// An action leads to any later one on the path, and back if they're in one group.
proof fn path_joins(waits: [List<Link>], path: [Size], starts: [Size], from: Int, to: Int) {
  require is_a_chain(waits, path, starts), 0 <= from <= to < path.size
  claim leads_to(waits, path[from], path[to])
  claim if every start in starts { start <= from } { leads_to(waits, path[to], path[from]) }
  decreases to

  if from < to {
    path_joins(waits, path, starts, from, to - 1)
    chains_join(waits, path[from], path[to - 1], path[to])
  }
}

// The end of the path leads wherever its group's leads go.
proof fn the_path_leads_on(waits: [List<Link>], search: Search, lead: Lead) {
  require is_sound(waits, search), search.leads.last() == lead
  require search.starts.last() is some(start) and lead.from >= start
  claim lead.to < waits.size and leads_to(waits, search.path[search.path.size - 1], lead.to)

  path = search.path
  path_joins(waits, path, search.starts, lead.from, path.size - 1)
  leads_on(waits, path[path.size - 1], path[lead.from])
}

proof fn the_path_loops(waits: [List<Link>], search: Search, back_to: Int) {
  require is_a_chain(waits, search.path, search.starts), 0 <= back_to < search.path.size
  require leads_to(waits, search.path[search.path.size - 1], search.path[back_to])
  claim every place in back_to + 1..search.path.size {
    leads_to(waits, search.path[place], search.path[place - 1])
  }

  (path, end) = (search.path, search.path.size - 1)
  prove every place in back_to + 1..path.size { leads_to(waits, path[place], path[place - 1]) } by {
    path_joins(waits, path, search.starts, place, end)
    path_joins(waits, path, search.starts, back_to, place - 1)
    chains_join(waits, path[place], path[end], path[back_to])
  }
}

proof fn the_group_is_decided(waits: [List<Link>], search: Search, start: Int, is_circle: Bool) {
  require is_sound(waits, search), search.starts.last() is some(last) and last == start
  require every lead in search.leads { lead.from < start }
  require is_circle
    == (search.path.size > start + 1 or has_link_to(waits[search.path[start]], search.path[start]))
  claim every place in start..search.path.size {
    leads_back(waits, search.path[place]) == is_circle
  }

  (path, first) = (search.path, search.path[start])
  if path.size > start + 1 {
    prove every place in start..path.size { leads_back(waits, path[place]) } by {
      // Each is in a circle with a neighbor in the group.
      two_make_a_circle(
        waits,
        path[place],
        path[if place == start { place + 1 } else { place - 1 }],
      )
    }
  } else if is_circle {
    leads_to_itself(waits, first)
  } else {
    no_way_back(waits, search.marks.map(mark => mark is :settled(_)), first)
  }
}

proof fn two_make_a_circle(waits: [List<Link>], at: Int, other: Int) {
  require at != other, leads_to(waits, at, other), leads_to(waits, other, at)
  claim leads_back(waits, at)

  prove every last in 0..waits.size {
    if leads_to(waits, other, last) { leads_to(waits, at, last) }
  } by {
    chains_join(waits, at, other, last)
  }
}
