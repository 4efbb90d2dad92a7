// Turns a count into a mark: used, variable, absent or unknown.
import json { Json }

// How often a speaker used a form, and how many chances they had.
pub data Count is Json { uses: Int, chances: Int }
  where 0 <= uses <= chances, "uses must be from 0 to the number of chances"

// Returns none if the sum is too large to keep.
pub fn Count.plus(self, more: Count) -> Count? {
  claim (result is none) == (@chances + more.chances > Int.max_value())
  claim if result is some(sum) {
    sum.uses == @uses + more.uses and sum.chances == @chances + more.chances
  }

  chances = try @chances.checked_add(more.chances)
  Count { uses: @uses + more.uses, chances }
}

// `had` is none for a cell that wasn't asked.
pub spec fn is_sum(sum: Count, had: Count?, added: Count) -> Bool {
  sum.uses == (had?.uses else 0) + added.uses
    and sum.chances == (had?.chances else 0) + added.chances
}

pub data Cutoffs is Json { min_chances: Int = 5, absent_percent: Int = 10, used_percent: Int = 90 }
  where min_chances >= 1, "a mark needs at least 1 chance",
    0 <= absent_percent < used_percent <= 100,
    "the percentages must be from 0 to 100, with absent below used"

pub type Mark = used | variable | absent | unknown

// `count` is none for a form that the speaker was never asked about.
pub fn Cutoffs.mark(self, count: Count?) -> Mark {
  // **Too few chances.** Such a form is unknown, and no other is.
  claim (result == :unknown) == not (count is some(known) and known.chances >= @min_chances)

  claim if count is some(known) and known.chances >= @min_chances {
    (result == :absent) == (known.uses * 100 <= @absent_percent * known.chances)
      and (result == :used) == (known.uses * 100 >= @used_percent * known.chances)
  }

  // Whatever the cutoffs, a form that was never heard isn't credited to the speaker, and one that
  // was heard at every chance isn't called absent.
  claim if count is some(known) and known.uses == 0 { result is :absent | :unknown }
  claim if count is some(known) and known.uses == known.chances { result is :used | :unknown }

  Count { uses, chances } = count else return :unknown
  if chances < @min_chances { return :unknown }
  if i128(uses) * 100 <= i128(chances) * @absent_percent { return :absent }
  if i128(uses) * 100 >= i128(chances) * @used_percent { return :used }
  :variable
}

// Adding exactly the chances that a count still needs could give it that mark.
pub spec fn Cutoffs.is_possible(self, count: Count, mark: Mark) -> Bool {
  any uses in count.uses..=count.uses + (@min_chances - count.chances) {
    @mark(Count { uses, chances: @min_chances }) == mark
  }
}

// A study may ask for any number of chances, so this tries just one number of uses for each mark.
pub fn Cutoffs.can_give(self, count: Count, mark: Mark) -> Bool {
  require count.chances < @min_chances
  claim result == @is_possible(count, mark)

  most = count.uses + (@min_chances - count.chances)
  most_if_absent = Int(i128(@min_chances) * @absent_percent / 100)
  uses = match mark {
    :used => most
    :variable => (most_if_absent + 1).clamp(count.uses, most)
    :absent | :unknown => count.uses
  }

  @mark(Count { uses, chances: @min_chances }) == mark
}
