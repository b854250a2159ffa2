// Reads the JSON that a build machine uploads. All of a dictionary is checked here, so that a
// mistake in it is reported to the build that made it, and not found when a record needs it.
import json { Json }
import ./build_id
import ./dictionary { Dictionary, Field, Message, Name, Scalar }

pub data InvalidDictionary { why: Text }

data Upload is Json { build: Text, messages: List<UploadedMessage> }
data UploadedMessage { number: u16, text: Text }

pub fn parse(source: [u8]) -> Dictionary fails InvalidDictionary {
  upload = json.decode_strict<Upload>(source) catch e { refuse("{e}") }
  build = build_id.from_text(upload.build) else refuse("the build must be 1 to 32 bytes in hex")

  var messages = Map<u16, Message>()
  for UploadedMessage { number, text } in upload.messages {
    if messages.has(number) { refuse("message {number} is declared twice") }
    messages[number] = parse_message(text) catch e { refuse("message {number}: {e.why}") }
  }

  Dictionary { build, messages }
}

fn refuse(why: Str) -> never fails InvalidDictionary { fail InvalidDictionary { why } }

const braces = ascii_set("\{}")

// Reads a text such as "Speed is {speed:u16} km/h". A doubled brace stands for a plain one.
fn parse_message(text: Str) -> Message {
  if text.chars.any(c => c.is_unsafe_to_print() or c is '\n' | '\t') {
    refuse("the text has a control character")
  }

  var fields = List<Field>(), names = Set<Text>(), wording = "", rest = text
  while rest.find_in(braces) is some(at) {
    brace = rest[at]
    wording.add(rest[..at])
    if rest.get(at + 1) == brace {
      wording.push(brace)
      rest = rest[at + 2..]
    } else if brace == '{' and rest[at + 1..].cut('}') is (declaration, some(after)) {
      field = parse_field(replace(edit wording, ""), declaration)
      if not names.add(field.name) { refuse("two arguments are named {field.name}") }
      fields.push(field)
      rest = after
    } else {
      refuse("a brace has no partner")
    }
  }

  Message { fields, ending: wording + rest }
}

fn parse_field(take lead: Text, declaration: Str) -> Field {
  (word, some(type_name)) = declaration.cut(':') else refuse("an argument is written \{name:type}")
  name = Name.of(word) else refuse("an argument's name must be a C identifier")
  scalar = Scalar.from_name(type_name) else refuse("the type of {name} is unknown")
  Field { lead, name, scalar }
}
