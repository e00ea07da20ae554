// Lemmas about the tricks with bits that compare a clock with an event.
part of rows

pub proof fn event_is_a_tick(layout: Layout, event: Counter) {
  require is_event(layout, event)

  spec lane = layout.lane_for(event)
  spec tick = layout.tick_of(event)
  claim layout.is_lane(lane)
    and 1 <= tick <= lane.width.largest
    and event.value() == tick <<% lane.shift
}

proof fn range_holds_later_ticks(layout: Layout, event: Counter, counter: Counter) {
  require is_event(layout, event), layout.is_in_one_lane(counter)

  spec lane = layout.lane_for(event)
  spec mask = lane.mask() | (lane.mask() -% 1)
  claim (counter.bits -% event.bits <= mask - event.value())
    == lane.is_reached_by(counter, layout.tick_of(event))

  event_is_a_tick(layout, event)
  prove (counter.bits -% event.bits <= mask - event.value())
    == (counter.word() == event.word() and event.value() <= counter.value() <= mask)
  if counter.word() == event.word() and counter.value() != 0 {
    range_compares_ticks(lane, layout.tick_of(event), layout.lane_for(counter), counter.value())
  }
}

proof fn some_low_bit(bits: u32, count: u8) {
  require count <= most_patches

  claim (bits & ((u32(1) << count) - 1) != 0)
    == any k in 0..most_patches { k < count and has_bit32(bits, k) }
}
