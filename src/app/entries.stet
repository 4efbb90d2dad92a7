// Asking for an entry, and making it.
part of app

pub fn App.ask(edit self, take entry: Entry, take input: Text = "") {
  (@prompt, @input) = (:entry(entry), input)
}

// Asks for the count under the cursor. A digit starts a new one, and otherwise the old one is
// edited.
pub fn App.ask_for_count(edit self, first_digit: Char?) {
  speaker = @speaker() else return
  form = @form() else return
  input: Text = match (first_digit, @ladder.study.count(speaker, form)) {
    (some(digit), _) => "{digit}"
    (none, some(count)) => wording.count(count)
    (none, none) => ""
  }

  @ask(:count(speaker, form), input)
}

pub fn App.ask_for_cutoffs(edit self) {
  cutoffs = @ladder.study.cutoffs
  @ask(:cutoffs, "{cutoffs.min_chances} {cutoffs.absent_percent} {cutoffs.used_percent}")
}

// Makes the edit that the prompt asked about. One that's refused stays open, to be corrected.
pub fn App.submit_entry(edit self) {
  claim if old @prompt is some(:entry(entry)) and @prompt is none {
    entry.is_applied(old @input, old @ladder.study, @ladder.study)
  } else {
    identical(@ladder.study, old @ladder.study)
  }

  some(:entry(entry)) = copy @prompt else return
  edited = entry.applied_to(@ladder.study, @input) catch e {
    @notice = match e {
      typed.Mistake(mistake) => mistake.message
      study.NameTaken(taken) => "“{taken.name}” is already in the table."
    }

    return
  }

  // Even an answer of 0/0 is kept for undo, or undoing it would lose the answer before it.
  if entry is :added_count(_, _) { @record(edited) } else { @change_to(edited) }
  @close_prompt()
  @follow_up(entry)
}

// Moves on to what's likely to be entered next, or says what came of an answer.
fn App.follow_up(edit self, entry: Entry) {
  match entry {
    :new_speaker => @cursor = Cell { row: @ladder.rows.size - 1, column: 0 }
    :new_form => @cursor.column = @ladder.study.forms.size - 1
    :count(_, _) => @move_to_next_cell()
    :added_count(speaker, form) => {
      Count { uses, chances } = @ladder.study.count_so_far(speaker, form)
      mark = @ladder.study.mark(speaker, form)

      // The names come last, since a long notice is cut short.
      @notice = "It's now {uses} of {chances}, and {mark.name} ({speaker}, “{form}”)."
    }
    :rename_speaker(_) | :rename_form(_) | :remove_speaker(_) | :remove_form(_) | :cutoffs => {}
  }
}

fn App.move_to_next_cell(edit self) {
  if @cursor.column + 1 < @ladder.study.forms.size {
    @cursor.column += 1
  } else if @cursor.row + 1 < @ladder.rows.size {
    @cursor = Cell { row: @cursor.row + 1, column: 0 }
  }
}

pub fn App.clear_count(edit self) {
  claim if (old self).speaker() is some(speaker) and (old self).form() is some(form) {
    study.is_count_set(old @ladder.study, @ladder.study, speaker, form, none)
  } else {
    identical(@ladder.study, old @ladder.study)
  }

  speaker = @speaker() else return
  form = @form() else return
  count = @ladder.study.count(speaker, form) else return
  var edited = copy @ladder.study
  edited.set_count(speaker, form, none)
  @change_to(edited)
  @notice = "Cleared {wording.count(count)}. Press u to undo."
}
