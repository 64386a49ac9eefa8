part of round

// No tick is on the target in this view, or in any that zooming out leads to. That's why only a
// split has to look for a find.
spec fn every_view_misses(target: Fraction, splits: [Split], index: Int) -> Bool {
  if has_tick_on(target, splits, index) { return false }
  last = splits.last() else return true
  every_view_misses(target, splits[..splits.size - 1], index / last.parts)
}

proof fn locate_finds_the_ticks(stretch: Stretch, splits: [Split], index: Int, target: Fraction) {
  require stretch.scale.value() == scale_of(splits), not target.is_whole()
  require stretch.first.value() == index / stretch.parts * stretch.parts
  require if splits.last() is some(last) { stretch.parts == last.parts }
  claim (locate(stretch, target) is :on_tick(_)) == has_tick_on(target, splits, index)

  // If a tick in view were on the target, it would be this one, and `locate` never misses one.
  if locate(stretch, target) is not :on_tick(_) {
    a_gap_closes_on_its_step(
      stretch,
      steps_to(target, splits) - stretch.first.value(),
      splits,
      target,
    )
  }
}

proof fn a_gap_closes_on_its_step(stretch: Stretch, n: Int, splits: [Split], target: Fraction) {
  require stretch.scale.value() == scale_of(splits)
  claim (gap(stretch, n, target) == 0)
    == (reaches(splits, target) and steps_to(target, splits) == stretch.first.value() + n)
}
