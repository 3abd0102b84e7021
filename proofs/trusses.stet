part of trusses

// The triangles that may yet turn out to be k deep.
spec fn triangles_in_reach(edges: Edges, edge: Int, peel: Peel, k: Int) -> Int {
  edges.triangles(
    edge,
    side => peel.is_peeled.get(side) == false or is_as_deep(peel.strengths, side, k),
  )
}

// What's true all through the peeling, which leaves every edge settled at the end.
spec fn is_on_course(edges: Edges, peel: Peel) -> Bool {
  strengths = peel.strengths
  peeled = peel.peeled()
  strengths.size == edges.ends.size
    and (every edge, is_peeled in peel.is_peeled {
      is_peeled == peeled.any(other => other == edge)
    })
    and (every j in 0..peeled.size {
      every i in 0..j { strengths[peeled[i]] <= strengths[peeled[j]] }
    })
    and (every turn, edge in peeled {
      triangles_left(edges, edge, peeled[..turn]) <= strengths[edge]
    })
    and every edge, strength in strengths {
      strength <= triangles_in_reach(edges, edge, peel, strength)
        and (peel.is_peeled[edge] or edges.triangles_standing(edge, peel.is_peeled) <= strength)
    }
}

// Whether one of the weakest edges has had its turn.
spec fn is_turn(before: Peel, edge: EdgeId, after: Peel) -> Bool {
  edge < before.strengths.size
    and not before.is_peeled[edge]
    and after.is_peeled == before.is_peeled.with_item_at(edge, true)
    and after.peeled() == before.peeled() + [edge]
    and after.level >= before.level
    and after.level == before.strengths[edge]
}

// Whether the other sides of an edge's triangles have been weakened, and nothing else has.
spec fn is_weakened(edges: Edges, before: Peel, edge: EdgeId, after: Peel) -> Bool {
  after.strengths.size == before.strengths.size and every side, strength in before.strengths {
    after.strengths[side]
      == strength
        - Int(strength > after.level and edges.share_a_triangle(edge, side, after.is_peeled))
  }
}

proof fn nothing_to_weaken(edges: Edges, before: Peel, edge: EdgeId, after: Peel) {
  require is_on_course(edges, before),
    is_turn(before, edge, after),
    after.strengths == before.strengths
  require after.level == 0 or after.order.size >= edges.ends.size
  claim is_weakened(edges, before, edge, after)

  if after.level == 0 {
    prove edges.triangles_standing(edge, after.is_peeled)
      <= edges.triangles_standing(edge, before.is_peeled)
    prove every side in 0..edges.ends.size {
      not edges.share_a_triangle(edge, side, after.is_peeled)
    } by {
      has_a_triangle(edges, edge, side, after.is_peeled)
    }
  } else {
    pigeonhole_in_range(after.order, item => item, 0, edges.ends.size)
  }
}

proof fn stays_on_course(edges: Edges, before: Peel, peeled: EdgeId, after: Peel) {
  require is_on_course(edges, before), is_turn(before, peeled, after)
  require is_weakened(edges, before, peeled, after)
  claim is_on_course(edges, after)

  prove triangles_left(edges, peeled, before.peeled())
    <= edges.triangles_standing(peeled, before.is_peeled)
  prove every turn, edge in after.peeled() {
    triangles_left(edges, edge, after.peeled()[..turn]) <= after.strengths[edge]
  }

  prove every edge, strength in after.strengths {
    strength <= triangles_in_reach(edges, edge, after, strength)
      and (after.is_peeled[edge] or edges.triangles_standing(edge, after.is_peeled) <= strength)
  } by {
    spec was = before.strengths[edge]
    if not before.is_peeled[edge] { loses_a_triangle(edges, edge, before.is_peeled, peeled) }
    if was > after.level {
      prove triangles_in_reach(edges, edge, before, was)
        <= edges.triangles_standing(edge, before.is_peeled)
      prove edges.triangles_standing(edge, after.is_peeled)
        <= triangles_in_reach(edges, edge, after, strength)
    } else {
      prove triangles_in_reach(edges, edge, before, was)
        <= triangles_in_reach(edges, edge, after, was)
    }
  }
}

proof fn peeling_ends(edges: Edges, before: Peel, peel: Peel) {
  require is_on_course(edges, before), every is_peeled in peel.is_peeled { is_peeled }
  require peel.strengths == before.strengths,
    peel.is_peeled == before.is_peeled,
    peel.peeled() == before.peeled()
  claim is_edge_peeling(edges, peel.order, peel.strengths, 0)

  prove peel.order == before.peeled()

  pigeonhole_in_range(peel.order, item => item, 0, edges.ends.size)
  pigeonhole(range_list(0, edges.ends.size), edge => edge, peel.order.map(edge => Int(edge)))
}

proof fn levels_become_numbers(edges: Edges, order: [EdgeId], levels: [u32], numbers: [u32]) {
  require is_edge_peeling(edges, order, levels, 0), numbers.size == levels.size
  require every edge, level in levels { numbers[edge] == level + 2 }
  claim is_edge_peeling(edges, order, numbers, 2)

  prove every edge, level in levels {
    triangles_as_deep(edges, edge, levels, level)
      <= triangles_as_deep(edges, edge, numbers, level + 2)
  }
}
