// Finds the actions that wait on one another in a circle.
//
// This is Gabow's path-based search for strongly connected components. The graph library's search
// makes no claim about its answer, so nothing could be proved from it.
import ./links { Link, are_in_range, has_link_to }
import ./proofs/chain_rules {
  chains_join, has_last_hop, leads_back, leads_on, leads_to, leads_to_itself, no_way_back,
}

part proofs/circles

type Mark = unseen | on_path(place: Size) | settled(is_in_circle: Bool)

// A wait that's still to be taken. `from` is a place on the path, and `to` is an action.
data Lead { from: Size, to: Size }

data Search {
  marks: List<Mark>,
  // The actions that have been seen and aren't settled. Each leads to the next.
  path: List<Size> = [],
  // The path is split into groups, whose actions all lead to one another. These are their starts.
  starts: List<Size> = [],
  leads: List<Lead> = [],
}

pub fn find_circles(waits: [List<Link>]) -> List<Bool> {
  proved require are_in_range(waits)
  claim result.size == waits.size
  claim every at in 0..waits.size { result[at] == leads_back(waits, at) }

  var search = Search { marks: List.filled(waits.size, :unseen) }
  for at in 0..waits.size {
    // Between explorations, all that has been seen is settled, and has the right answer.
    invariant is_sound(waits, search) and search.path.is_empty()
    invariant every earlier in 0..at { search.marks[earlier] is not :unseen }

    if search.marks[at] is :unseen { search.explore(waits, at) }
  }

  search.marks.map(mark => mark is :settled(true))
}

// Settles an action, and all that it leads to.
fn Search.explore(edit self, waits: [List<Link>], at: Size) {
  proved require is_sound(waits, self), @path.is_empty(), at < waits.size, @marks[at] is :unseen
  claim is_sound(waits, self) and @path.is_empty()
  claim forgets_nothing(old @marks, @marks) and @marks[at] is not :unseen

  @enter(waits, at)
  while @starts.last() is some(start) {
    invariant is_sound(waits, self)

    if @leads.last() is some(lead) and lead.from >= start {
      @take_lead(waits, lead)
    } else {
      @settle(waits, start)
    }
  }
}

// Puts an action at the end of the path, in a group of its own.
fn Search.enter(edit self, waits: [List<Link>], at: Size) {
  place = @path.size
  @marks[at] = :on_path(place)
  @path.push(at)
  @starts.push(place)
  @leads.append(waits[at].map(wait => Lead { from: place, to: wait.on }))
}

// Takes the last lead. One that comes back to the path joins the groups from there on.
fn Search.take_lead(edit self, waits: [List<Link>], lead: Lead) {
  proved require is_sound(waits, self), @leads.last() == lead
  proved require @starts.last() is some(start) and lead.from >= start
  claim is_sound(waits, self) and forgets_nothing(old @marks, @marks)

  proof the_path_leads_on(waits, self, lead)
  _ = @leads.pop()
  match @marks[lead.to] {
    :unseen => @enter(waits, lead.to)
    :on_path(place) => {
      proof the_path_loops(waits, old self, place)
      @starts.truncate(@starts.partition_point(start => start <= place))
    }
    :settled(_) => {}
  }
}

// The last group has no leads left, so nothing else can join it.
fn Search.settle(edit self, waits: [List<Link>], start: Size) {
  proved require is_sound(waits, self), @starts.last() == start
  proved require every lead in @leads { lead.from < start }
  claim is_sound(waits, self) and forgets_nothing(old @marks, @marks)

  first = @path[start]
  is_circle = @path.size > start + 1 or waits[first].any(wait => wait.on == first)
  proof the_group_is_decided(waits, self, start, is_circle)
  for place in start..@path.size {
    invariant @marks.size == waits.size and every at in 0..waits.size {
      @marks[at]
        == if (old @marks)[at] is :on_path(its) and start <= its < place {
          :settled(is_circle)
        } else {
          (old @marks)[at]
        }
    }

    @marks[@path[place]] = :settled(is_circle)
  }

  @path.truncate(start)
  _ = @starts.pop()
}
