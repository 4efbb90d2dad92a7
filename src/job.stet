// The work that a page is waiting for. It's done a step at a time, away from the App, and each
// job holds the ladder that it's for, so that the App can tell one that's out of date.
import ./questions { Listing }
import ./shuffles { Shuffling }

pub type Job = shuffles(Shuffling) | questions(Listing)

pub fn Job.is_finished(self) -> Bool {
  match self {
    :shuffles(shuffling) => shuffling.is_finished()
    :questions(listing) => listing.is_finished()
  }
}

pub fn Job.advanced(self) -> Job {
  var next = self
  match edit next {
    :shuffles(shuffling) => shuffling.advance()
    :questions(listing) => listing.advance()
  }

  next
}
