// Decides when study.json is written, checked or left alone, and what happens if that fails.
import io
import ./spare { Spare }
import ./store { Store }
import ./study { Study }
import ./workbook { Workbook }

// What study.json needs from this run.
pub type Duty = write | check | leave_alone

// A run with no work of its own has nothing to lose, so other programs are free to change the file.
table choose_duty(is_saved: Bool, has_own_work: Bool) -> Duty {
  false | _     => :write
  true  | true  => :check
  true  | false => :leave_alone
}

// Why study.json isn't saved, and the file that has the study instead, if one could be written.
pub data SaveProblem { reason: Text, kept_in: Text? = none }

pub type Saving {
  folder: Path,
  store: Store,
  spare: Spare = Spare.new(),
  // Whether this run began with a study that the file didn't have, as `--example` does.
  began_unsaved: Bool,
  // What went wrong in the last `save`.
  pub readonly problem: SaveProblem? = none,
}

// `first` is the study that the run begins with.
pub fn Saving.new(take folder: Path, take opened: Store, first: Study) -> Saving {
  claim result.began_unsaved == not opened.holds(first)

  Saving { folder, began_unsaved: not opened.holds(first), store: opened }
}

pub fn Saving.duty(self, book: Workbook) -> Duty {
  choose_duty(@store.holds(book.study.value), @began_unsaved or book.has_edits())
}

// If study.json fails, the study is kept beside it, so that the student can go on working.
pub fn Saving.save(edit self, book: Workbook) {
  claim @is_kept(book.study.value) or @has_failed_twice() and Spare.keep failed _

  // The screen only names a file that has the present study.
  claim if @problem?.kept_in is some(name) {
    @spare.name == name and @spare.holds(book.study.value)
  }

  // A run that has work of its own never takes either file on trust.
  claim if @began_unsaved or book.has_edits() {
    Store.save returned _ or Store.check returned _ or Spare.keep returned _ or Spare.keep failed _
  }

  @problem = none
  @do_duty(book) catch e {
    @problem = SaveProblem { reason: "{e}" }
    @spare.keep(@folder, book.study.value) catch _ { return }
    @problem = SaveProblem { reason: "{e}", kept_in: @spare.name }
  }
}

// Tries study.json for the last time. If that fails, this prints the study, and fails too.
pub fn Saving.save_or_print(edit self, book: Workbook) fails io.Error {
  claim if succeeds { @store.holds(book.study.value) } else { Console.print called }
  claim if succeeds and (@began_unsaved or book.has_edits()) {
    Store.save returned _ or Store.check returned _
  }

  @do_duty(book) catch e {
    Console.print(store.to_json(book.study.value).trim_end())
    fail e
  }
}

fn Saving.do_duty(edit self, book: Workbook) {
  match @duty(book) {
    :write => @store.save(@folder, book.study.value)
    :check => @store.check(@folder)
    :leave_alone => {}
  }
}

// The study is in study.json, or else the student is warned and it's in this run's own file.
pub spec fn Saving.is_kept(self, study: Study) -> Bool {
  @store.holds(study) or @problem is not none and @spare.holds(study)
}

// The student is warned, and isn't told of any file that has the study.
pub spec fn Saving.has_failed_twice(self) -> Bool {
  @problem is some(problem) and problem.kept_in is none
}
