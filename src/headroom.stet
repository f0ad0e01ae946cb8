// Uses the links' spare capacity to merge a demand's paths into fewer and shorter ones.
//
// Away from the bottlenecks, many paths cost about the same, and the search's average has a little
// of each. On a grid that's dozens of paths for a demand, where one or two would do.

import ./routing { Proposal }

// What each link could still take without lowering the share, in the unit of the paths' weights.
pub data Headroom { by_link: List<F64> }

// Moves each path's weight to the shortest path before it that has room, if there is one.
pub fn Headroom.merge(edit self, take paths: List<Proposal>) -> List<Proposal> {
  paths.sort_by(path => (path.links.size, -path.weight))
  var kept = List<Proposal>()
  for path in take paths {
    // It's lifted off first, so that it has room on the links that the two paths share.
    @add(path.links, path.weight)
    if kept.find_where(other => @has_room(other.links, path.weight)) is some(at) {
      @add(kept[at].links, -path.weight)
      kept[at].weight += path.weight
    } else {
      @add(path.links, -path.weight)
      kept.push(path)
    }
  }

  kept
}

fn Headroom.has_room(self, links: [Size], weight: F64) -> Bool {
  links.all(link => @by_link[link] >= weight)
}

fn Headroom.add(edit self, links: [Size], room: F64) {
  for link in links { @by_link[link] += room }
}
