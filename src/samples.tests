// Sample values that several files of tests share.
import ./edits { Edit, EditId, Stamp, Time }
import ./replica { Proposal }
import ./spans { Span }
import ./trust { Notice }

// An edit to the library's hours, which relied on nothing.
pub fn hours_edit(author: Str, number: Int, time: Int, new_value: Text?) -> Frozen<Edit> {
  stamp = Stamp { time: Time { clock: time }, id: EditId { author, number } }
  Frozen.of(Edit { stamp, facility: "library", field: "hours", new_value })
}

pub fn hours_proposal(text: Str) -> Proposal {
  Proposal { facility: "library", field: "hours", new_value: text }
}

// A revision of lin's notice about the bot. With no span, it's a lift.
pub fn about_bot(revision: Int, span: Span?) -> Notice {
  Notice { moderator: "lin", contributor: "bot", revision, span }
}

// Opens a script.
pub const two_moderators = """
  nodes taipei tainan
  contributor bot at tainan
  contributor ann at tainan
  contributor bo at taipei
  moderator lin at taipei
  moderator wu at tainan

  """
