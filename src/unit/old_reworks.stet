// An old rework is one from before cancelling existed. Its unit kept no note of the debt that it
// ended, so cancelling it goes by `assumed_debt` in reworks.stet.
part of unit

pub spec fn predates_cancelling(rework: Rework) -> Bool { not rework.is_tracked }

pub fn Rework.predates_cancelling(self) -> Bool {
  claim result == predates_cancelling(self)

  not @is_tracked
}
