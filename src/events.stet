// The lines of a session log. README.md describes each one.
import ./pages { LeafNumber, Page, parse_number }

// A name can't have a zero byte, where the C module would cut it short.
pub type Image = Text where not it.has(0)

pub type Event =
  | leaves(LeafNumber)
  | shot(Image)
  | retake(Image, replaces: Image?)
  | slip(Image)
  | foldout(Image)
  | pickup(Image, Page)
  | mark(Image, LeafNumber)
  | missing(LeafNumber)
  | skip
  | turn
  | reject(Image, reason: Text)
  | amend(Image, Kind)
  | late_skip(Image, Neighbor)
  | keep(Image)

// What the first take of something in a pass is logged as. Only an amendment makes an extra.
pub type Kind = shot | slip | foldout | extra

// Which side of an image's line a late skip goes on.
pub type Neighbor = before | after

// Why the log can't be accepted.
pub data Mistake { message: Text }

// A mistake that one line is to blame for.
pub data Refusal { line_number: Size, mistake: Mistake }

table Command | usage: Str {
  leaves      | "leaves COUNT"
  shot        | "shot IMAGE"
  retake      | "retake IMAGE [of EARLIER]"
  slip        | "slip IMAGE"
  foldout     | "foldout IMAGE"
  pickup      | "pickup IMAGE PAGE"
  mark        | "mark IMAGE LEAF"
  missing     | "missing LEAF"
  skip        | "skip [before|after IMAGE]"
  turn        | "turn"
  reject      | "reject IMAGE REASON"
  amend       | "amend IMAGE shot|slip|foldout|extra"
  keep        | "keep IMAGE"
}

// Returns none for a blank line or a comment.
pub fn parse(line: [u8]) -> Event? {
  text = line.utf8() else fail Mistake { message: "the line isn't UTF-8" }

  // What follows one would look like a line of its own, and yet be lost in a comment.
  if text.trim().char_list().any(c => is_line_break(c)) {
    fail Mistake { message: "the line has a line break other than LF or CR LF" }
  }

  all_words = text.words().list()
  words = all_words[..all_words.find_where(word => word.starts_with("#")) else all_words.size]
  if words.any(word => word.char_list().any(c => c.is_unsafe_to_print())) {
    fail Mistake { message: "the line has a control character" }
  }

  name = try words.first()
  command = Command.from_name(name) else fail Mistake { message: "there's no command named {name}" }
  event = parse_operands(command, words[1..])
    else fail Mistake { message: "expected `{command.usage}`" }
  event
}

fn is_line_break(c: Char) -> Bool { c is '\n'..='\r' | '\u{85}' | '\u{2028}' | '\u{2029}' }

fn parse_operands(command: Command, operands: [Str]) -> Event? {
  match (command, operands) {
    (:leaves, [count]) => :leaves(try parse_number(count))
    (:shot, [image]) => :shot(image)
    (:retake, [image]) => :retake(image, none)
    (:retake, [image, "of", earlier]) => :retake(image, earlier)
    (:slip, [image]) => :slip(image)
    (:foldout, [image]) => :foldout(image)
    (:pickup, [image, label]) => :pickup(image, try Page.from_label(label))
    (:mark, [image, leaf]) => :mark(image, try parse_number(leaf))
    (:missing, [leaf]) => :missing(try parse_number(leaf))
    (:skip, []) => :skip
    (:skip, [neighbor, image]) => :late_skip(image, try Neighbor.from_name(neighbor))
    (:turn, []) => :turn
    (:reject, [image, _, ..]) => :reject(image, operands[1..].join(" "))
    (:amend, [image, kind]) => :amend(image, try Kind.from_name(kind))
    (:keep, [image]) => :keep(image)
    else => none
  }
}
