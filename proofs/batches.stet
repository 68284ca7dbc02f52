// Why a delivery may leave out its dry strips, and why a route stays in its block.
part of batches

spec fn delivered(deliveries: [Delivery], query: Query) -> Int {
  deliveries.sum(delivery => delivery.answer(query))
}

spec fn linked(links: [Link], query: Query) -> Int {
  claim if query.cell == no_cell { result == 0 }

  links.sum(link => link.answer(query))
}

// Whether the chosen gathers would read from the table just what the delivery owes each cell.
spec fn Delivery.is_ready(
  self,
  chosen: StripSet,
  table: [Int],
  amounts: [Int],
  start: Size,
) -> Bool {
  every i: Size {
    gathered(@gathers, chosen, table, i) == @answer(Query { amounts, cell: start + i })
  }
}

// Whether the strips that a gather reads are in the table, or else it's left out and they're dry.
spec fn is_split_or_dry(
  gather: Gather,
  run: Run,
  chosen: StripSet,
  table: [Int],
  own: [Int],
) -> Bool {
  (first, end) = (gather.plan.first_strip, gather.plan.last_strip + 1)
  end <= run.strips.size
    and end * lanes <= own.size
    and if has_bit32(chosen, first) {
      every number in first..end { has_shares(table, run.strips[number], number, own) }
    } else {
      every i in first * lanes..end * lanes { own[i] == 0 }
    }
}

proof fn gathers_are_ready(
  delivery: Delivery,
  chosen: StripSet,
  table: [Int],
  own: [Int],
  amounts: [Int],
  start: Size,
  size: Int,
) {
  require delivery.is_sound(start, size), delivery.run.has_amounts(own, amounts)
  require every gather in delivery.gathers {
    is_split_or_dry(gather, delivery.run, chosen, table, own)
  }

  claim delivery.is_ready(chosen, table, amounts, start)

  prove every i: Size {
    gathered(delivery.gathers, chosen, table, i)
      == delivery.answer(Query { amounts, cell: start + i })
  } by {
    query = Query { amounts, cell: start + i }
    prove every gather in delivery.gathers {
      gather.read(chosen, table, i) == gather.plan.answer(query)
    } by {
      if has_bit32(chosen, gather.first_strip) {
        split_plans_are_read(gather.plan, delivery.run, table, own, query)
      } else {
        dry_plans_give_nothing(gather.plan, delivery.run, own, query)
      }
    }
  }
}

pub proof fn stays_in_its_block(route: Route, start: Int, size: Int, query: Query) {
  require route.is_sound(start, size), query.cell != no_cell, not start <= query.cell < start + size
  claim route.answer(query) == 0
}
