// What the program knows of the beam list's file. That decides when a plan is unsaved, and when a
// save has to ask first. src/saving.stet does the reading and writing, and tells this how it went.
import ./beam_list { format_beam_list, without_blank_rows }
import ./layout { Layout }
import ./plan { Plan }

// This is copied with the App for each key, so its texts are Frozen.
pub type ListFile {
  // The list that the file holds, blank rows aside, or none once a failed save or an outside change
  // has put that in doubt.
  saved_list: Frozen<Text>?,
  // The text that was last opened or saved, and the lists that failed saves may have left since.
  pub readonly own_texts: List<Frozen<Text>>,
}

// Takes the text that was opened, which is "" if the file was missing. It has to be a valid list.
pub fn ListFile.new(text: Str) -> ListFile {
  claim result.own_texts is [only] and only.value == text

  saved_list = without_blank_rows(text) catch _ { panic("the list has been parsed already") }
  ListFile { saved_list: Frozen.of(saved_list), own_texts: [Frozen.of(copy text)] }
}

// Whether the plan is saved. A blank file stands for a new plan.
pub fn ListFile.holds(self, plan: Plan) -> Bool {
  saved = @saved_list else return false
  if saved.value.is_blank() { return plan.layout == Layout {} }
  saved.value == format_beam_list(plan)
}

// Whether saving the plan may replace what was found in the file, without asking. That's none if
// the file can't be read as text, and "" if it's missing.
pub fn ListFile.may_replace(self, found: Text?, plan: Plan) -> Bool {
  text = found else return false
  text.is_blank() or @own_texts.any(own => own.value == text) or text == format_beam_list(plan)
}

pub fn ListFile.note_saved(edit self, take list: Text) {
  saved = Frozen.of(list)
  (@saved_list, @own_texts) = (saved, [saved])
}

// A save can fail after it has replaced the file.
pub fn ListFile.note_failed_save(edit self, take list: Text) {
  @saved_list = none
  @own_texts.push(Frozen.of(list))
}

pub fn ListFile.note_outside_change(edit self) { @saved_list = none }
