import ./jobs { queue_of }
import ./model { Sample }

test "a ready job is due by the tight place exactly if some allowed order has it next" (
  sample: Sample,
  pick: u16,
) {
  items = sample.items()
  queue = queue_of(items)
  orders = model.allowed_orders(items)
  order = orders[Int(pick) % orders.size]

  var deadlines = Deadlines.new(queue.jobs)
  for place, index in order {
    waiting = queue.jobs.filter(job => not order[..place].has(job.index))
    for job in waiting {
      if waiting.any(other => other.kind == job.kind and other.index < job.index) { continue }
      can_be_next =
        orders.any(other => other.starts_with(order[..place]) and other[place] == job.index)
      expect can_be_next == (job.earliest <= place and job.latest <= deadlines.first_tight_place())
    }

    deadlines.fill(place, queue.jobs[index])
  }
}
