import random

// The waits are drawn from a seed, since it takes many of them to fill a batch and link it up.
test "a wait is added just when a plain search finds that it makes no cycle" (seed: u32) {
  var rng = random.new(seed)
  size = 1 + rng.below(100)
  var tasks = List.filled_by(size, task => task), waits_for = List<List<Int>>.filled(size, [])
  rng.shuffle(edit tasks)
  for position in 1..size {
    for _ in 0..rng.below(3) { waits_for[tasks[position]].push(tasks[rng.below(position)]) }
  }

  rng.shuffle(edit tasks)
  batch = tasks.first_items(batch_size)
  var precedence = Precedence.new(Graph.of_lists(waits_for), batch)
  for _ in 0..2 * size {
    (task, member) = (rng.below(size), rng.below(batch.size))
    makes_cycle = graph.reachable([batch[member]], later => waits_for[later]).has(task)
    expect precedence.put_behind(task, member) == not makes_cycle
    if not makes_cycle { waits_for[task].push(batch[member]) }
  }
}
