// The marks, studies and spreadsheets that tests start from.
import random
import ../marks { Count, Cutoffs, Mark }
import ../study { Study }

// Lets a test write marks as text: 1 is used, x is variable, 0 is absent and ? is unknown.
pub fn row_of(text: Str) -> List<Mark> {
  text.char_list().map(symbol => match symbol {
    '1' => Mark.used
    'x' => Mark.variable
    '0' => Mark.absent
    '?' => Mark.unknown
    else => panic("that isn't a mark")
  })
}

pub fn study_of(rows: [Str]) -> Study { study_with(rows.map(row => row_of(row))) }

// The speakers are S1, S2 and so on, and the forms are a, b and so on. An unknown cell isn't asked.
pub fn study_with(rows: [List<Mark>]) -> Study {
  var study = Study.new()
  width = rows.first()?.size else 0
  for column in 0..width {
    study.add_form("{Char(u8(97 + column))}") catch _ { panic("it's new") }
  }

  for index, row in rows {
    speaker = "S{index + 1}"
    study.add_speaker(speaker) catch _ { panic("it's new") }
    for column, mark in row {
      study.set_count(speaker, study.forms[column], count_for(mark))
    }
  }

  study
}

fn count_for(mark: Mark) -> Count? {
  match mark {
    :used => Count { uses: 10, chances: 10 }
    :variable => Count { uses: 5, chances: 10 }
    :absent => Count { uses: 0, chances: 10 }
    :unknown => none
  }
}

pub fn grid_of(rows: [[Mark; 5]]) -> List<List<Mark>> { rows.map(row => row.map(mark => mark)) }

// Puts speakers on random steps of a ladder whose forms are in a random order. `noise` is the share
// of cells that get a random mark instead, and `unknown` is the share that are hidden.
pub fn ladder_grid(
  edit rng: random.Rng,
  speakers: Size,
  forms: Size,
  noise: F64,
  unknown: F64,
) -> List<List<Mark>> {
  known_marks: [Mark; 3] = [:used, :variable, :absent]
  var ranks = List.filled_by(forms, rank => rank)
  rng.shuffle(edit ranks)
  List.filled_by(speakers, _ => {
    reached = rng.below(forms + 1)
    settled = reached - rng.below(3)
    ranks.map(rank => {
      if rng.chance(unknown) { return Mark.unknown }
      if rng.chance(noise) { return known_marks[rng.below(3)] }
      if rank < settled { Mark.used } else if rank < reached { Mark.variable } else { Mark.absent }
    })
  })
}

// Three of its cells have some chances, but too few.
pub fn partly_asked_study() -> Study {
  var study = study_of(["110", "100", "0?0", "?11", "x?0"])
  study.set_count("S3", "b", Count { uses: 0, chances: 4 })
  study.set_count("S4", "a", Count { uses: 2, chances: 2 })
  study.set_count("S5", "b", Count { uses: 0, chances: 4 })
  study
}

// Has cutoffs of its own, and five forms. Of its unknown cells, most have some chances already.
pub fn unfinished_study(edit rng: random.Rng) -> Study {
  var study = study_with(ladder_grid(edit rng, 8, 5, noise: 0.2, unknown: 0.4))
  min_chances = 1 + rng.below(10)
  study.cutoffs = Cutoffs {
    min_chances,
    absent_percent: rng.below(50),
    used_percent: 51 + rng.below(50),
  }

  for speaker in copy study.speakers {
    for form in copy study.forms {
      if study.count(speaker, form) is not none or rng.chance(0.2) { continue }
      chances = rng.below(min_chances)
      study.set_count(speaker, form, Count { uses: rng.below(chances + 1), chances })
    }
  }

  study
}

// The study that `tokens_csv` is brought into.
pub fn study_before_import() -> Study {
  var study = study_of(["1?", "??"])
  study.set_count("S1", "b", Count { uses: 0, chances: 4 })
  study.set_count("S2", "a", Count { uses: 2, chances: 2 })
  study
}

pub const tokens_csv = """
  Form,Speaker,note,USED
  b,S1,,0
  b,S1,"said ""no, never\""",no
  -ing,S3,,1
  -ing , S3,,0
  a,S2,unclear,
  a,S4,,NA
  b,S2,,Yes

  """

pub const tallies_csv = "\u{feff}speaker;form;uses;chances;;\r\n"
  + "S1;été, là;3;10;;\r\n"
  + "S1;été, là;6;10;;\r\n"
  + ";;;;;\r\n"
  + "S2;été, là;0;0;;\r\n"
