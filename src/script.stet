// Reads the lines of a script, which says what people and the network do.
import unicode
import ./edits { EditId }
import ./moderation { Action, Verdict }
import ./replica { Proposal }
import ./spans { Cutoff, Span }

pub type Role = contributor | moderator

pub type Command =
  | add_nodes(List<Text>)
  | add_person(Role, name: Text, home: Text)
  | write(author: Text, Proposal)
  | moderate(moderator: Text, contributor: Text, Action)
  | decide(moderator: Text, about: EditId, Verdict)
  | partition(List<Text>)
  | heal
  | crash(Text)
  | restart(Text)
  | wait(ticks: Int)
  | settle
  | show(Text)

// What's wrong with a line.
pub data Mistake { message: Text }

const usages: List<Text> = [
  "nodes NODE...",
  "contributor NAME at NODE",
  "moderator NAME at NODE",
  "set CONTRIBUTOR FACILITY FIELD VALUE",
  "clear CONTRIBUTOR FACILITY FIELD",
  "distrust MODERATOR CONTRIBUTOR after NUMBER",
  "distrust MODERATOR CONTRIBUTOR after NUMBER through NUMBER",
  "narrow MODERATOR CONTRIBUTOR after NUMBER",
  "narrow MODERATOR CONTRIBUTOR after NUMBER through NUMBER",
  "lift MODERATOR CONTRIBUTOR",
  "approve MODERATOR EDIT",
  "reopen MODERATOR EDIT",
  "partition NODE...",
  "heal",
  "crash NODE",
  "restart NODE",
  "wait TICKS",
  "settle",
  "show NODE",
]

// Returns none for a blank line or a comment.
pub fn parse(line: Str) -> Command? {
  words = unicode.words(line)
  keyword = try words.first()
  if keyword.starts_with("#") { return none }

  match words {
    ["nodes", _, ..] => :add_nodes(words[1..].map(name => "{name}"))
    ["contributor", name, "at", home] => :add_person(:contributor, name, home)
    ["moderator", name, "at", home] => :add_person(:moderator, name, home)
    ["set", author, facility, field, _, ..] =>
      :write(author, Proposal { facility, field, new_value: text_after(line, words[..4]) })
    ["clear", author, facility, field] =>
      :write(author, Proposal { facility, field, new_value: none })
    ["distrust", moderator, contributor, "after", number] =>
      :moderate(moderator, contributor, :distrust(Span(whole_number(number))))
    ["distrust", moderator, contributor, "after", after, "through", through] =>
      :moderate(moderator, contributor, :distrust(span_with_end(after, through)))
    ["narrow", moderator, contributor, "after", number] =>
      :moderate(moderator, contributor, :narrow(Span(whole_number(number))))
    ["narrow", moderator, contributor, "after", after, "through", through] =>
      :moderate(moderator, contributor, :narrow(span_with_end(after, through)))
    ["lift", moderator, contributor] => :moderate(moderator, contributor, :lift)
    ["approve", moderator, label] => :decide(moderator, edit_id(label), :approve)
    ["reopen", moderator, label] => :decide(moderator, edit_id(label), :reopen)
    ["partition", _, ..] => :partition(words[1..].map(name => "{name}"))
    ["heal"] => :heal
    ["crash", node] => :crash(node)
    ["restart", node] => :restart(node)
    ["wait", ticks] => :wait(whole_number(ticks))
    ["settle"] => :settle
    ["show", node] => :show(node)
    else => fail misuse(words)
  }
}

// Returns the rest of the line, with the spaces inside it as they were written.
fn text_after(line: Str, leading_words: [Str]) -> Str {
  var rest = unicode.trim(line)
  for word in leading_words { rest = unicode.trim(rest[word.size..]) }
  rest
}

fn whole_number(word: Str) -> Cutoff {
  if word.to_int() is some(number) and number >= 0 { return number }
  fail Mistake { message: "expected a number from 0 to {Int.max_value()}, but found {word}" }
}

// An author's name may have a # in it too.
fn edit_id(label: Str) -> EditId {
  (author, some(number)) = label.cut_last('#')
    else fail Mistake { message: "expected an edit such as ann#1, but found {label}" }
  EditId { author, number: whole_number(number) }
}

fn span_with_end(after_word: Str, through_word: Str) -> Span {
  after = whole_number(after_word)
  through = whole_number(through_word)
  if through <= after {
    fail Mistake { message: "through needs a number higher than {after}, but found {through}" }
  }

  Span(after, through)
}

// Gives the usage of the line's command. Of two usages, it picks by whether the line has an end.
fn misuse(words: [Str]) -> Mistake {
  forms = usages.filter(usage => usage.cut(' ').0 == words[0])
  if forms.is_empty() {
    return Mistake { message: "there's no command called {words[0]}" }
  }

  // The moderator or the contributor may be called "through", so only a later word counts.
  has_end = words is [_command, _moderator, _contributor, ..] and words[3..].has("through")
  usage = forms.first_where(form => form.contains(" through ") == has_end) else forms[0]
  Mistake { message: "expected: {usage}" }
}
