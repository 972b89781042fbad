// What counts as a route from the camp to the flag, and a search that finds one if there is one.
import ./footing { Foothold, Ground, are_facing, camp, can_walk, flag }
import ./geometry { distance }

// The widest gap that the hiker can step across is a meter.
pub const stride = 10.0

// What she's allowed to cross: any gap that's narrow enough, and these crevasses at any width.
pub data Leeway { longest_step: F64 = stride, bridged: List<Size> = [] }

// A route is a list of indexes into the ground's footholds.
pub spec fn is_route(ground: Ground, leeway: Leeway, route: [Size]) -> Bool {
  route.first() == camp and route.last() == flag and is_passable(ground, leeway, route)
}

spec fn is_passable(ground: Ground, leeway: Leeway, route: [Size]) -> Bool {
  (every i in 0..route.size { route[i] < ground.footholds.size })
    and (every i in 1..route.size { can_move(ground, leeway, route[i - 1], route[i]) })
}

pub fn can_move(ground: Ground, leeway: Leeway, from: Size, to: Size) -> Bool {
  (here, there) = (ground.footholds[from], ground.footholds[to])
  if here.section == there.section { return can_walk(here, there, ground.pools) }
  are_facing(here, there)
    and (distance(here.position, there.position) <= leeway.longest_step
      or (here.brink is some(brink) and leeway.bridged.has(brink.crevasse)))
}

// Returns the crevasses that a route crosses by more than her stride.
pub fn wide_crossings(ground: Ground, route: [Size]) -> List<Size> {
  proved require is_route(ground, Leeway { longest_step: F64.infinity() }, route)
  claim is_route(ground, Leeway { bridged: result }, route)

  var leeway = Leeway {}
  for i in 1..route.size {
    invariant every j in 1..i { can_move(ground, leeway, route[j - 1], route[j]) }

    if can_move(ground, leeway, route[i - 1], route[i]) { continue }
    brink = ground.footholds[route[i - 1]].brink else panic("only a step can be too wide")
    leeway.bridged.push(brink.crevasse)
  }

  leeway.bridged
}

// The hiker will go well out of her way for a narrower gap. One that's too wide costs more than any
// detour, and then by how much it would have to close.
fn effort(here: Foothold, there: Foothold) -> F64 {
  length = distance(here.position, there.position)
  if here.section == there.section { return length }
  if length <= stride { 12.0 * length } else { 1e4 * (1.0 + length - stride) }
}

// The easiest way to a foothold that's been found so far.
data Visit { effort: F64, from: Size }

// This is Dijkstra's algorithm.
pub fn search(ground: Ground, leeway: Leeway) -> List<Size>? {
  claim if result is some(route) { is_route(ground, leeway, route) }
  claim if result is none {
    every route: List<Size> { not is_route(ground, leeway, route) }
  }

  count = ground.footholds.size
  var visits = List<Visit?>.filled(count, none), is_settled = List.filled(count, false)
  visits[camp] = Visit { effort: 0.0, from: camp }
  while easiest_unsettled(visits, is_settled) is some((from, so_far)) {
    // If the search runs out, every move from a visited foothold leads to another, and none of
    // those is the flag. So there's no route.
    invariant is_settled.size == count and not is_settled[flag]
    invariant every i in 0..count {
      if is_settled[i] { is_explored(ground, leeway, visits, i) }
    }

    if from == flag { return trace_back(ground, leeway, visits) }
    explore(ground, leeway, from, so_far, edit visits)
    is_settled[from] = true
  }

  none
}

// Each visit came from a foothold that was visited too, by a move that the hiker can make.
spec fn are_sound(ground: Ground, leeway: Leeway, visits: [Visit?]) -> Bool {
  visits.size == ground.footholds.size and visits[camp] is not none and every to in 1..visits.size {
    if visits[to] is some(visit) {
      visit.from < visits.size
        and visits[visit.from] is not none
        and can_move(ground, leeway, visit.from, to)
    }
  }
}

// Every foothold that's one move from this one has been visited.
spec fn is_explored(ground: Ground, leeway: Leeway, visits: [Visit?], from: Size) -> Bool {
  every to in 0..visits.size {
    if can_move(ground, leeway, from, to) { visits[to] is not none }
  }
}

fn explore(ground: Ground, leeway: Leeway, from: Size, so_far: F64, edit visits: List<Visit?>) {
  proved require are_sound(ground, leeway, visits)
  proved require from < visits.size and visits[from] is not none
  claim are_sound(ground, leeway, visits) and is_explored(ground, leeway, visits, from)
  claim every i in 0..visits.size {
    if (old visits)[i] is not none { visits[i] is not none }
  }

  for to in 0..visits.size {
    (here, there) = (ground.footholds[from], ground.footholds[to])
    if here.section != there.section and not are_facing(here, there) { continue }
    total = so_far + effort(here, there)
    if visits[to] is some(known) and known.effort <= total { continue }
    if can_move(ground, leeway, from, to) { visits[to] = Visit { effort: total, from } }
  }
}

fn easiest_unsettled(visits: [Visit?], is_settled: [Bool]) -> (Size, F64)? {
  proved require is_settled.size == visits.size
  claim if result is some((index, _)) { index < visits.size and visits[index] is not none }
  claim if result is none {
    every i in 0..visits.size { visits[i] is none or is_settled[i] }
  }

  var best: (Size, F64)? = none
  for index, found in visits {
    visit = found else continue
    if is_settled[index] or (best is some((_, least)) and least <= visit.effort) { continue }
    best = (index, visit.effort)
  }

  best
}

fn trace_back(ground: Ground, leeway: Leeway, visits: [Visit?]) -> List<Size> {
  proved require are_sound(ground, leeway, visits) and visits[flag] is not none
  claim is_route(ground, leeway, result)

  var route: List<Size> = [flag]
  while route[0] != camp {
    visit = visits[route[0]] else panic("a route only passes footholds that were visited")
    route.insert(0, visit.from)
  }

  route
}
