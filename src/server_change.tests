test "random changes name only servers that are up, and leave as many as there were" (seed: u8) {
  var rng = random.new(seed), up = [1, 2].map(id => id), started = 2
  plan = generate(12, 2, 10m, edit rng)
  expect plan.size == 12 and plan.map(change => change.at).is_sorted()
  for change in plan {
    match change.action {
      :add => {
        started += 1
        up.push(started)
      }
      :cut(server, _) => expect up.has(server)
      :crash(server) | :retire(server) => {
        expect up.has(server)
        up.retain(id => id != server)
      }
    }

    expect up.size >= 2
  }
}
