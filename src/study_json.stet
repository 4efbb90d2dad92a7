// The JSON that a study is kept in.
import json { Json }
import ./marks { Cutoffs }
import ./study { Counts, Name, Study }

data SavedStudy { cutoffs: Cutoffs = Cutoffs {}, forms: List<Name>, speakers: List<SavedSpeaker> }
data SavedSpeaker { code: Name, counts: Counts }

SavedStudy is Json { is_saved = true }

pub data UnlistedForm { form: Text }

UnlistedForm is Shown {
  fn text(self) -> LogLine { "{@form} has counts, but isn't in forms" }
}

pub fn encode(study: Study) -> Text {
  speakers = study.speakers.map(code => {
    var counts = Counts()
    for form in study.forms {
      if study.count(code, form) is some(count) { counts[form] = count }
    }

    SavedSpeaker { code, counts }
  })

  json.pretty(json.encode(SavedStudy { cutoffs: study.cutoffs, forms: study.forms, speakers }))
    + "\n"
}

// A file may have been written by hand, so what it holds is entered as if it were typed.
pub fn decode(bytes: [u8]) -> Study {
  saved = json.decode_saved<SavedStudy>(bytes)
  var study = Study.new()
  study.cutoffs = saved.cutoffs
  for form in saved.forms { study.add_form(form) }
  for speaker in saved.speakers {
    study.add_speaker(speaker.code)
    for form, count in speaker.counts {
      if not study.forms.has(form) { fail UnlistedForm { form } }
      study.set_count(speaker.code, form, count)
    }
  }

  study
}
