// Turning the pages, and the work that the Shuffles and Questions pages wait for.
part of app

pub fn App.open(edit self, page: Page) {
  @page = page
  (@listing, @selected_question) = (listing_for(page, @ladder), 0)
  @job_number += 1
}

fn listing_for(page: Page, ladder: Frozen<Ladder>) -> Listing? {
  if page != :questions { return none }
  var listing = Listing.new(ladder)
  listing.finish_if_quick()
  listing
}

pub fn App.open_next_page(edit self) { @open(Page.all[(Int(@page) + 1) % Page.all.size]) }

// Returns the work that the open page is waiting for, if there's any left.
pub fn App.job(self) -> Job? {
  started: Job = match @page {
    :shuffles => :shuffles(@shuffling)
    :questions => :questions(try @listing)
    :ladder | :help => return none
  }

  if started.is_finished() { none } else { started }
}

// Takes what a job has come to, unless it's for another study, page or kind of shuffle.
pub fn App.accept(edit self, progress: Job) {
  match progress {
    :shuffles(shuffling) => if shuffling.kind == @shuffling.kind and shuffling.ladder == @ladder {
      @shuffling = shuffling
    }
    :questions(listing) => if @page == :questions and listing.ladder == @ladder {
      @listing = listing
    }
  }
}

// Each kind has its own random numbers, so it goes on later from just where it was.
pub fn App.switch_shuffles(edit self) {
  // **Switching** changes nothing else, so there's nothing to save or to undo.
  claim @shuffling.kind != old @shuffling.kind and identical(self, App {
    ..old self,
    shuffling: old @other_shuffling,
    other_shuffling: old @shuffling,
    job_number: @job_number,
  })

  swap(edit @shuffling, edit @other_shuffling)
  @job_number += 1
}

// **The shuffles are for the present counts and cutoffs,** and each lot is of its own kind.
pub proof fn shuffles_are_up_to_date(app: App) {
  claim every shuffling in [app.shuffling, app.other_shuffling] {
    if shuffling.comparison is some(dealt) { dealt.is_for(app.ladder.study, shuffling.kind) }
  }

  // Their ladders equal the App's, but may keep their counts in another order.
  shuffles.equal_studies_share_shuffles(app.shuffling.ladder.study, app.ladder.study)
  shuffles.equal_studies_share_shuffles(app.other_shuffling.ladder.study, app.ladder.study)
}

// There are none on show until their list is finished.
pub fn App.questions(self) -> [Question] {
  if @listing is some(listing) and listing.ranked is some(ranked) { ranked.value } else { [] }
}

// The selection stops at the ends of the list of questions.
pub fn App.move_selection(edit self, rows: Int) {
  @selected_question = nearest_index(@selected_question + rows, @questions().size)
}

// Asks for the selected question's new uses and chances, and leaves the table's cursor on its cell.
pub fn App.ask_for_answer(edit self) {
  // The answer will be added, and to the cell that the question is about.
  claim if @questions().get(@selected_question) is some(question) {
    @prompt is some(:entry(:added_count(speaker, form)))
      and speaker == @ladder.study.speakers[question.row]
      and form == @ladder.study.forms[question.column]
      and @input.is_empty()
  }

  question = @questions().get(@selected_question) else return
  @cursor = Cell { row: question.row, column: question.column }
  @ask(:added_count(@ladder.study.speakers[question.row], @ladder.study.forms[question.column]))
}

// Once the list is on show, **a cell is listed exactly when it has too few chances now.**
pub proof fn questions_are_up_to_date(app: App, row: Size, column: Size) {
  require app.listing?.ranked is not none
  require row < app.ladder.study.speakers.size, column < app.ladder.study.forms.size

  spec study = app.ladder.study
  spec count = study.count(study.speakers[row], study.forms[column])
  claim questions.asks_about(app.questions(), row, column)
    == ((count?.chances else 0) < study.cutoffs.min_chances)
}
