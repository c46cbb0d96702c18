// What's said beneath the table or the procedure.

pub type Tone = explanation | news | refusal

// Beneath the table, the screen makes room for all of `vital`. `rest` follows it, and may be cut
// short. Either may be empty.
pub data Message { tone: Tone, vital: Text = "", rest: Text = "" }

pub fn Message.text(self) -> Text {
  "{@vital}{if @vital.is_empty() or @rest.is_empty() { "" } else { " " }}{@rest}"
}
