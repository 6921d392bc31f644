// What's known of each label before the shared unit is found.

part of reading

spec fn lacks(label: Label, unit: Unit, target: Target) -> Bool {
  (label.low is some(low)
      and target.unit_of_words(low.amount.currency, low.amount.words).keys != unit.keys)
    or (label.high is some(high)
      and target.unit_of_words(high.amount.currency, high.amount.words).keys != unit.keys)
}

spec fn Draft.scaled(self) -> Scaled {
  Scaled { low: @label.low?.amount.number, high: @label.high?.amount.number }
}

spec fn Draft.is_true_to(self, written: Label, scales: Scales) -> Bool {
  is_read_as(written, @scaled(), @range, @choices.has(:reversed), scales)
    and keeps_stated_limits(@range, written, scales.target())
    and lists_scaling(@choices, written, @scaled(), scales)
    and lists_conversions(@choices, written, @scaled(), scales)
    and @source == scales.sources.source_of(written)
    and (every choice in @choices { choice is not :unit(_) })
    and scales.is_rewritten(written, written.low, @label.low)
    and scales.is_rewritten(written, written.high, @label.high)
}
