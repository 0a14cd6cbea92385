type Several = u64 where it <= 1200  // This is enough to span three chunks.
type Step = add(count: Several) | remove(first: Several, count: Several)

test "a directory's ids agree with a plain list" (
  steps: [Step; 6],
  last_id: Several,
  limit: Several,
) {
  var children = Children(), model = List<NodeId>(), next_id: NodeId = 1
  for step in steps {
    match step {
      :add(count) => {
        for id in next_id..next_id + count {
          children.add(id)
          model.push(id)
        }

        next_id += count
      }
      :remove(first, count) => {
        for id in model.filter(each_id => first <= each_id < first + count) { children.remove(id) }
        model.retain(id => not first <= id < first + count)
      }
    }

    expect children.is_empty() == model.is_empty()
    expect children.after(0, model.size + 1) == model
    expect children.after(last_id, Size(limit))
      == model.filter(id => id > last_id).first_items(Size(limit))
  }
}
