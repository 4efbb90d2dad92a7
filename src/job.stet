// The work that a page is waiting for. It's done a step at a time, away from the App, and each
// job holds the ladder that it's for, so that the App can tell one that's out of date.
import ./ladder { Ladder }
import ./questions { Listing }
import ./shuffles { Comparison, Kind }

pub type Job = shuffles(Shuffling) | questions(Listing)

pub type Shuffling {
  pub readonly ladder: Frozen<Ladder>,
  pub readonly kind: Kind,
  // This is none before the first step.
  pub readonly comparison: Comparison?,
}
  claim if @comparison is some(comparison) { comparison.is_for(@ladder.study, @kind) }

pub fn Shuffling.new(
  take ladder: Frozen<Ladder>,
  kind: Kind,
  take so_far: Comparison?,
) -> Shuffling {
  proved require if so_far is some(comparison) { comparison.is_for(ladder.study, kind) }

  Shuffling { ladder, kind, comparison: so_far }
}

fn Shuffling.advance(edit self) {
  if @comparison is none { @comparison = Comparison.new(@ladder.study, @kind) }
  if edit @comparison is some(comparison) { comparison.advance() }
}

pub fn Job.is_finished(self) -> Bool {
  match self {
    :shuffles(shuffling) => shuffling.comparison?.is_finished() else false
    :questions(listing) => listing.ranked is not none
  }
}

pub fn Job.advanced(self) -> Job {
  var next = self
  match edit next {
    :shuffles(shuffling) => shuffling.advance()
    :questions(listing) => listing.advance()
  }

  next
}
