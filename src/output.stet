// What a command has to say. `lines` are for standard output, and `notes` for standard error.
pub data Output { lines: List<Text> = [], notes: List<Text> = [], needs_attention: Bool = false }

// Adds a note about something that the operator has to deal with.
pub fn Output.warn(edit self, take note: Text) {
  @notes.push(note)
  @needs_attention = true
}
