// A table of values that are found by handle. No two values ever get the same serial number, so a
// removed value's handle finds nothing, even after its slot has been reused or given up.

const vacant_serial = 0

pub type Handle { slot: u32, serial: Int }

Handle is Equal

type Slot<T: Plain> { serial: Int, value: T }

pub type Slots<T: Plain> {
  slots: List<Slot<T>> = [],
  vacant: List<u32> = [],
  last_serial: Int = vacant_serial,
}

pub fn Slots.new() -> Slots<T> { Slots {} }

pub fn Slots.count(self) -> Int { @slots.size - @vacant.size }

// Returns the number of slots, including the vacant ones.
pub fn Slots.capacity(self) -> Size { @slots.size }

pub fn Slots.insert(edit self, value: T) -> Handle {
  @last_serial += 1
  filled = Slot { serial: @last_serial, value }
  if @vacant.pop() is some(slot) {
    @slots[slot] = filled
    return Handle { slot, serial: @last_serial }
  }

  slot = u32(@slots.size)
  @slots.push(filled)
  Handle { slot, serial: @last_serial }
}

pub fn Slots.get(self, handle: Handle) -> edit T? {
  edit slot = try @slots.get(handle.slot)
  if slot.serial == handle.serial { slot.value } else { none }
}

pub fn Slots.remove(edit self, handle: Handle) -> T? {
  edit slot = try @slots.get(handle.slot)
  if slot.serial != handle.serial { return none }
  slot.serial = vacant_serial
  @vacant.push(handle.slot)
  slot.value
}

pub fn Slots.each(self, visit: fn(T)) {
  for slot in @slots {
    if slot.serial != vacant_serial { visit(slot.value) }
  }
}

pub fn Slots.edit_each(edit self, change: fn(edit T)) {
  for edit slot in @slots {
    if slot.serial != vacant_serial { change(edit slot.value) }
  }
}

// Gives up the vacant slots at the end. The lowest of the others are filled first from now on, so
// that the end empties as its values are removed.
pub fn Slots.trim(edit self) {
  while @slots.last() is some(last) and last.serial == vacant_serial { @slots.pop() }
  @slots.shrink_to_fit()

  @vacant = []
  for index, slot in reverse @slots {
    if slot.serial == vacant_serial { @vacant.push(u32(index)) }
  }
}
