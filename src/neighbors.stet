// Chooses the nets that each net is compared with.
import ./history { Net, NetId, Setup }

// Nets on its own pipe are kept apart, since a broken pipe makes them all fall together.
pub data Neighbors { independent: List<NetId>, connected: List<NetId> }

pub fn distance(a: Setup, b: Setup) -> F64 {
  east = F64(a.x.units - b.x.units)
  north = F64(a.y.units - b.y.units)
  (east * east + north * north).sqrt() / 100.0
}

// All the other nets, from the nearest to the farthest.
pub fn of(nets: [Net], id: NetId) -> Neighbors {
  own = nets[id].setup
  var found = Neighbors { independent: [], connected: [] }
  ids = List.filled_by(nets.size, other => NetId(other))
  for other in ids.sorted_by(each_id => distance(own, nets[each_id].setup)) {
    if other == id { continue }
    if own.pipe is some(pipe) and nets[other].setup.is_on(pipe) {
      found.connected.push(other)
    } else {
      found.independent.push(other)
    }
  }

  found
}
