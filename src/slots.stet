// A table of values that are found by handle. No handle is ever given out twice, so a removed
// value's handle finds nothing, even after its slot has been reused or given up.

// The low half is a slot's index, and the high half is a generation, which rises each time that the
// slot is vacated. They're one number so that a handle is copied and compared in one step.
pub type Handle { bits: u64 }

Handle is Equal

// A slot that reaches this generation is never used again.
const worn_out = 0xffff_ffff

// No value ever has this handle.
pub const no_handle = Handle.of(0, worn_out)

inline fn Handle.of(slot: u32, generation: u32) -> Handle {
  Handle { bits: (u64(generation) << 32) | u64(slot) }
}

pub inline fn Handle.slot(self) -> u32 { u32.wrap(@bits) }

inline fn Handle.generation(self) -> u32 { u32(@bits >> 32) }

// A vacant slot has the generation that it will use next. `place` says where the table's order has
// the slot, unless it's worn out.
type Slot<T: Plain> { generation: u32, place: u32, value: T }

const no_place = 0xffff_ffff

pub type Slots<T: Plain> {
  slots: List<Slot<T>> = [],
  pub readonly count: u32 = 0,

  // The indexes of the `count` filled slots, and then of the vacant ones in the order to fill them.
  // So the values can be visited without a look at the slots that a peak has left vacant.
  order: List<u32> = [],

  // A slot that's added starts here, above all that was used by the slots that were given up.
  first_generation: u32 = 0,
}
  claim @first_generation < worn_out
  claim @count <= @order.size and has_true_places(@slots, @order)
  claim every index, slot in @slots { has_place(slot, index, @order) }

  // A handle that has expired always will have.
  claim every method except [get] {
    every handle: Handle {
      if (old self).has_expired(handle) { @has_expired(handle) }
    }
  }

// Whether each slot in an order can be filled, and knows its place there.
spec fn has_true_places<T: Plain>(slots: [Slot<T>], order: [u32]) -> Bool {
  every place, index in order {
    slots.get(index) is some(slot) and slot.place == place and slot.generation != worn_out
  }
}

// Whether an order has the slot at an index where it says, unless it's worn out.
spec fn has_place<T: Plain>(slot: Slot<T>, index: Int, order: [u32]) -> Bool {
  if slot.generation == worn_out {
    slot.place == no_place
  } else {
    order.get(slot.place) is some(listed) and listed == index
  }
}

pub spec fn Slots.has(self, handle: Handle) -> Bool { @get(handle) is not none }

// Whether a handle's slot has moved on to a later generation, so that the handle finds nothing.
pub spec fn Slots.has_expired(self, handle: Handle) -> Bool {
  claim if result { not @has(handle) }

  handle.generation()
    < if handle.slot() < @slots.size { @slots[handle.slot()].generation } else { @first_generation }
}

// Whether just the same handles are in use as in an earlier table, and none has been revived.
pub spec fn Slots.keeps_handles(self, earlier: Slots<T>) -> Bool {
  every handle: Handle {
    @has(handle) == earlier.has(handle)
      and if earlier.has_expired(handle) { @has_expired(handle) } else { true }
  }
}

pub fn Slots.new() -> Slots<T> { Slots {} }

// Returns the number of slots, including the vacant ones.
pub fn Slots.capacity(self) -> Size { @slots.size }

pub inline fn Slots.insert(edit self, value: T) -> Handle {
  claim not (old self).has(result) and not (old self).has_expired(result)
  claim identical(@get(result), some(value))
  claim every other: Handle {
    other == result or identical(@get(other), (old self).get(other))
  }

  if @count == @order.size { @add_slot(value) }

  index = @order[@count]
  @count += 1
  edit slot = @slots[index]
  slot.value = value
  Handle.of(index, slot.generation)
}

// Adds a vacant slot, whose value doesn't matter.
fn Slots.add_slot(edit self, value: T) {
  place = u32(@order.size)
  @order.push(u32(@slots.size))
  @slots.push(Slot { generation: @first_generation, place, value })
}

pub inline fn Slots.get(self, handle: Handle) -> edit T? {
  edit slot = try @slots.get(handle.slot())
  if slot.generation == handle.generation() and slot.place < @count { slot.value } else { none }
}

pub inline fn Slots.remove(edit self, handle: Handle) -> T? {
  claim identical(result, (old self).get(handle))
  claim if result is none { identical(self, old self) } else { @has_expired(handle) }
  claim every other: Handle {
    other == handle or identical(@get(other), (old self).get(other))
  }

  value = try @get(handle)
  index = handle.slot()
  place = @slots[index].place

  // It changes places with the last filled slot, and so is the next to be filled.
  @count -= 1
  last = @order[@count]
  @order[place] = last
  @slots[last].place = place
  @order[@count] = index
  @slots[index].place = @count
  @slots[index].generation += 1
  if @slots[index].generation == worn_out {
    @slots[@order[@order.size - 1]].place = @count
    @slots[index].place = no_place
    _ = @order.swap_remove(@count)
  }

  value
}

// Returns where a handle that's in use comes among the values, which is below their count.
pub spec fn Slots.place_of(self, handle: Handle) -> Int {
  @slots.get(handle.slot())?.place else no_place
}

// Returns one of the values, with its handle.
pub inline fn Slots.entry_at(self, place: u32) -> (Handle, T) {
  require place < @count

  claim identical(@get(result.0), some(result.1))
  claim every handle: Handle {
    (@has(handle) and @place_of(handle) == place) == (handle == result.0)
  }

  index = @order[place]
  (Handle.of(index, @slots[index].generation), @slots[index].value)
}

// Returns the value in a slot, if it's filled.
pub inline fn Slots.value_at(self, index: Int) -> T? {
  claim result is none
    or any handle: Handle { handle.slot() == index and identical(@get(handle), result) }

  slot = try @slots.get(index)
  prove slot.place >= @count or @has(Handle.of(u32(index), slot.generation))
  if slot.place < @count { slot.value } else { none }
}

// Replaces the value in a slot that's filled.
pub inline fn Slots.set_at(edit self, index: Size, value: T) {
  claim @keeps_handles(old self) and @capacity() == (old self).capacity()
  claim every handle: Handle {
    if (old self).get(handle) is some(was) {
      identical(@get(handle), some(if handle.slot() == index { value } else { was }))
    }
  }

  @slots[index].value = value
}

pub fn Slots.each(self, visit: fn(T)) {
  for slot in @slots {
    if slot.place < @count { visit(slot.value) }
  }
}

pub fn Slots.edit_each(edit self, change: fn(edit T)) {
  claim @keeps_handles(old self)

  for edit slot in @slots {
    if slot.place < @count { change(edit slot.value) }
  }
}

// Gives up the vacant slots at the end. The lowest of the others are filled first from now on, so
// that the end empties as its values are removed.
pub fn Slots.trim(edit self) {
  claim every handle: Handle { identical(@get(handle), (old self).get(handle)) }

  while @slots.last() is some(last) and last.place >= @count {
    // A slot that's given up was vacant, and later ones will start at its generation or above.
    invariant every i, slot in old @slots {
      if i < @slots.size {
        identical(@slots[i], slot)
      } else {
        slot.place >= @count and slot.generation <= @first_generation
      }
    }

    // A slot that's half worn is kept, or every slot that's added later would be too.
    if last.generation > worn_out / 2 { break }
    @first_generation = max(@first_generation, last.generation)
    @slots.pop()
  }

  @slots.shrink_to_fit()
  @order.truncate(@count)
  spec kept = @slots
  for index, edit slot in @slots {
    invariant every place, listed in @order { place < @count or listed < index }
    invariant every at, other in @slots {
      if at < index { has_place(other, at, @order) } else { identical(other, kept[at]) }
    }

    if slot.place < @count or slot.generation == worn_out { continue }
    slot.place = u32(@order.size)
    @order.push(u32(index))
  }

  @order.shrink_to_fit()
}
