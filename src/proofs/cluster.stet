part of cluster

// If one controller keeps its duty, or gives it up for a newer one that's held, nothing is lost.
proof fn duties_stay_held(before: [Controller], after: [Controller], unit: Int) {
  require 0 <= unit < before.size, after.size == before.size
  require every other in 0..before.size {
    other == unit or after[other].duty() == before[other].duty()
  }

  require if before[unit].duty() is some(had) {
    after[unit].duty() == had
      or any other in before { other.duty() is some(held) and held.supersedes(had) }
  }

  claim every duty: Duty {
    if is_held(before, duty) { is_held(after, duty) }
  }
}

proof fn every_slot_is_filled(controllers: [Controller], need: Int) {
  require every slot in 0..need { is_held(controllers, Duty { slot, term: 0, holder: 0 }) }
  claim controllers.count(controller => controller.duty() is not none) >= need

  protocol.one_unit_for_each_slot(controllers.map(controller => controller.duty()?.slot), need)
}
