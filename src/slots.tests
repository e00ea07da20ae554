test "a removed value isn't mistaken for the one that takes its slot" {
  var slots = Slots<Int>.new()
  removed = slots.insert(1)
  expect slots.remove(removed) == 1
  if each(false, true) { slots.trim() }

  newer = slots.insert(2)
  expect newer.slot() == removed.slot()
  expect slots.get(removed) is none and slots.remove(removed) is none and slots.get(newer) == 2
}

test "a table that was once large shrinks as its values are replaced" {
  var slots = Slots<Int>.new(), handles = List<Handle>()
  for n in 0..100 { handles.push(slots.insert(n)) }
  for handle in handles[..99] { _ = slots.remove(handle) }
  slots.trim()
  _ = slots.insert(100)
  _ = slots.remove(handles[99])
  slots.trim()
  expect slots.capacity() == 1
}

test "a slot that has used all of its generations isn't used again" {
  var slots = Slots<Int> { first_generation: worn_out - 2 }, handles = List<Handle>()
  trims = each(false, true)
  for n in 0..5 {
    handle = slots.insert(n)
    expect handles.all(earlier => slots.get(earlier) is none)
    expect slots.remove(handle) == n
    handles.push(handle)
    if trims { slots.trim() }
  }

  expect handles.map(handle => handle.slot()) == [0, 0, 1, 1, 2] and slots.count == 0
  slots.each(_ => panic("no slot is filled"))
}

// A step's number picks one of the handles so far, whether or not it's still in use.
type Step = insert(u8) | remove(u8) | flip_all | trim

test "it behaves like a Map whose keys are never reused" (steps: List<Step>) {
  var slots = Slots<u8>.new(), model = Map<Handle, u8>(), handles = List<Handle>()
  for step in steps {
    match step {
      :insert(value) => {
        handle = slots.insert(value)
        expect not handles.has(handle)
        handles.push(handle)
        model[handle] = value
      }
      :remove(pick) => if not handles.is_empty() {
        handle = handles[Int(pick) % handles.size]
        expect slots.remove(handle) == model.swap_remove(handle)
      }
      :flip_all => {
        slots.edit_each((edit value) => { value = ~value })
        for handle in model.keys() { model[handle] = ~model[handle] }
      }
      :trim => slots.trim()
    }

    expect slots.count == model.size
    expect handles.all(handle => slots.get(handle) == model.get(handle))
    expect Map.of_pairs(List.filled_by(slots.count, place => slots.entry_at(u32(place)))) == model
  }

  var visited = List<u8>()
  slots.each(value => visited.push(value))
  expect visited.sorted() == model.values().sorted()
}
