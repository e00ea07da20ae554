// A table of values that are found by handle. No handle is ever given out twice, so a removed
// value's handle finds nothing, even after its slot has been reused or given up.

// The low half is a slot's index, and the high half is a generation, which rises each time that the
// slot is vacated. They're one number so that a handle is copied and compared in one step.
pub type Handle { bits: u64 }

Handle is Equal

// A slot that reaches this generation is never used again.
const worn_out = 0xffff_ffff

// No value ever has this handle.
pub const no_handle = Handle.of(0, worn_out)

inline fn Handle.of(slot: u32, generation: u32) -> Handle {
  Handle { bits: (u64(generation) << 32) | u64(slot) }
}

pub inline fn Handle.slot(self) -> u32 { u32.wrap(@bits) }

inline fn Handle.generation(self) -> u32 { u32(@bits >> 32) }

// A filled slot's tag is its value's handle. A vacant one's has the generation that it will use
// next, and the index of the next vacant slot, which is never its own.
type Slot<T: Plain> { tag: Handle, value: T }

pub type Slots<T: Plain> {
  slots: List<Slot<T>> = [],
  pub readonly count: u32 = 0,

  // The list of vacant slots ends at the table's size.
  first_vacant: u32 = 0,

  // A slot that's added starts here, above all that was used by the slots that were given up.
  first_generation: u32 = 0,
}
  claim @first_generation < worn_out
  claim lists_vacant_slots(@slots, @first_vacant, 0)

  // A handle that has expired always will have.
  claim every method except [get] {
    every handle: Handle {
      if (old self).has_expired(handle) { @has_expired(handle) }
    }
  }

// From an index on, the list of vacant slots has only ones that can be filled, and none twice.
spec fn lists_vacant_slots<T: Plain>(slots: [Slot<T>], first: Int, from: Int) -> Bool {
  from <= first and is_fillable(slots, first) and every i, slot in slots {
    if i >= from and is_fillable(slots, i) {
      next = slot.tag.slot()
      from <= next and is_fillable(slots, next) and next != first and every j, other in slots {
        if j > i and is_fillable(slots, j) { other.tag.slot() != next }
      }
    }
  }
}

// Whether a slot is vacant and not worn out, or is the next to be added.
spec fn is_fillable<T: Plain>(slots: [Slot<T>], index: Int) -> Bool {
  index == slots.size
    or 0 <= index < slots.size
      and slots[index].tag.slot() != index
      and slots[index].tag.generation() != worn_out
}

pub spec fn Slots.has(self, handle: Handle) -> Bool { @get(handle) is not none }

// Whether a handle's slot has moved on to a later generation, so that the handle finds nothing.
pub spec fn Slots.has_expired(self, handle: Handle) -> Bool {
  claim if result { not @has(handle) }

  handle.generation()
    < if handle.slot() < @slots.size {
      @slots[handle.slot()].tag.generation()
    } else {
      @first_generation
    }
}

// Whether just the same handles are in use as in an earlier table, and none has been revived.
pub spec fn Slots.keeps_handles(self, earlier: Slots<T>) -> Bool {
  every handle: Handle {
    @has(handle) == earlier.has(handle)
      and if earlier.has_expired(handle) { @has_expired(handle) } else { true }
  }
}

pub fn Slots.new() -> Slots<T> { Slots {} }

// Returns the number of slots, including the vacant ones.
pub fn Slots.capacity(self) -> Size { @slots.size }

pub inline fn Slots.insert(edit self, value: T) -> Handle {
  claim not (old self).has(result) and not (old self).has_expired(result)
  claim identical(@get(result), some(value))
  claim every other: Handle {
    other == result or identical(@get(other), (old self).get(other))
  }

  index = @first_vacant
  if index >= @slots.size { @add_slot(value) }

  edit slot = @slots[index]
  handle = Handle.of(index, slot.tag.generation())
  @first_vacant = slot.tag.slot()
  @count += 1
  slot = Slot { tag: handle, value }
  handle
}

// Adds a vacant slot, whose value doesn't matter.
fn Slots.add_slot(edit self, value: T) {
  @slots.push(Slot { tag: Handle.of(u32(@slots.size + 1), @first_generation), value })
}

pub inline fn Slots.get(self, handle: Handle) -> edit T? {
  edit slot = try @slots.get(handle.slot())
  if slot.tag == handle { slot.value } else { none }
}

pub inline fn Slots.remove(edit self, handle: Handle) -> T? {
  claim identical(result, (old self).get(handle))
  claim if result is none { identical(self, old self) } else { @has_expired(handle) }
  claim every other: Handle {
    other == handle or identical(@get(other), (old self).get(other))
  }

  edit slot = try @slots.get(handle.slot())
  if slot.tag != handle { return none }
  generation = handle.generation() + 1
  slot.tag = Handle.of(@first_vacant, generation)
  if generation != worn_out { @first_vacant = handle.slot() }
  @count -= 1
  slot.value
}

// Returns the value in a slot, if it's filled.
pub inline fn Slots.value_at(self, index: Int) -> T? {
  slot = try @slots.get(index)
  if slot.tag.slot() == index { slot.value } else { none }
}

// Returns the handle of a slot that's filled.
pub inline fn Slots.handle_at(self, index: Size) -> Handle { @slots[index].tag }

// Replaces the value in a slot that's filled.
pub inline fn Slots.set_at(edit self, index: Size, value: T) {
  claim @keeps_handles(old self) and @capacity() == (old self).capacity()
  claim every handle: Handle {
    if (old self).get(handle) is some(was) {
      identical(@get(handle), some(if handle.slot() == index { value } else { was }))
    }
  }

  @slots[index].value = value
}

pub fn Slots.each(self, visit: fn(T)) {
  for index, slot in @slots {
    if slot.tag.slot() == index { visit(slot.value) }
  }
}

pub fn Slots.edit_each(edit self, change: fn(edit T)) {
  claim @keeps_handles(old self)

  for index, edit slot in @slots {
    if slot.tag.slot() == index { change(edit slot.value) }
  }
}

// Gives up the vacant slots at the end. The lowest of the others are filled first from now on, so
// that the end empties as its values are removed.
pub fn Slots.trim(edit self) {
  claim every handle: Handle { identical(@get(handle), (old self).get(handle)) }

  while @slots.last() is some(last) and last.tag.slot() != @slots.size - 1 {
    // A slot that's given up was vacant, and later ones will start at its generation or above.
    invariant every i, slot in old @slots {
      if i < @slots.size {
        identical(@slots[i], slot)
      } else {
        slot.tag.slot() != i and slot.tag.generation() <= @first_generation
      }
    }

    // A slot that's half worn is kept, or every slot that's added later would be too.
    if last.tag.generation() > worn_out / 2 { break }
    @first_generation = max(@first_generation, last.tag.generation())
    @slots.pop()
  }

  @slots.shrink_to_fit()
  @first_vacant = u32(@slots.size)
  spec kept = @slots
  for index in reverse 0..@slots.size {
    invariant @slots.size == kept.size and lists_vacant_slots(@slots, @first_vacant, index)

    edit tag = @slots[index].tag
    if tag.slot() == index or tag.generation() == worn_out { continue }
    tag = Handle.of(@first_vacant, tag.generation())
    @first_vacant = u32(index)
  }
}
