// Reads the JSON that a build machine uploads. All of a dictionary is checked here, so that a
// mistake in it is reported to the build that made it, and not found when a record needs it.
import json { Json }
import ./build_id
import ./printable
import ./dictionary {
  ArraySize, Count, Dictionary, Field, Message, Name, NamedKind, NamedType, Scalar,
}

const max_text_size = 4_096

// No datagram is read while a dictionary is saved or loaded, and this keeps that pause short.
const max_arguments = 250_000

pub data InvalidDictionary { why: Text }

data Upload is Json {
  build: Text,
  enums: Map<Text, UploadedType> = Map(),
  flags: Map<Text, UploadedType> = Map(),
  messages: List<UploadedMessage>,
}

// Its numbers are read later, since their range depends on the base.
data UploadedType { base: Scalar, names: Map<Text, json.RawJson> }
data UploadedMessage { number: u16, text: Text }

pub fn parse(source: [u8]) -> Dictionary fails InvalidDictionary {
  claim if succeeds { result.is_printable() }

  upload = json.decode_strict<Upload>(source) catch e { refuse("{e}") }
  build = build_id.from_text(upload.build) else refuse("the build must be 1 to 32 bytes in hex")

  var types = Map<Name, NamedType>()
  for name, uploaded in upload.enums { add_type(edit types, name, :enumeration, uploaded) }
  for name, uploaded in upload.flags { add_type(edit types, name, :flags, uploaded) }

  var messages = Map<u16, Message>(), arguments = 0
  for UploadedMessage { number, text } in upload.messages {
    if messages.has(number) { refuse("message {number} is declared twice") }
    message = parse_message(text, types) catch e { refuse("message {number}: {e.why}") }
    arguments += message.fields.size
    if arguments > max_arguments { refuse("there are over {max_arguments} arguments in all") }
    messages[number] = message
  }

  Dictionary { build, types, messages }
}

fn refuse(why: Str) -> never fails InvalidDictionary { fail InvalidDictionary { why } }

fn parse_name(word: Str) -> Name {
  Name.of(word) else refuse("a name must be a C identifier of at most 128 characters")
}

// ## Enumerations and flags

fn add_type(edit types: Map<Name, NamedType>, word: Str, kind: NamedKind, uploaded: UploadedType) {
  name = parse_name(word)
  if types.has(name) or Scalar.from_name(name) is not none {
    refuse("there's already a type named {name}")
  }

  types[name] = parse_type(kind, uploaded) catch e { refuse("type {name}: {e.why}") }
}

fn parse_type(kind: NamedKind, uploaded: UploadedType) -> NamedType {
  scalar = uploaded.base
  (lowest, highest): (i128, i128) = match (kind, scalar.kind) {
    (:enumeration, :unsigned | :signed) => (scalar.lowest(), scalar.highest())
    (:flags, :unsigned) => (0, 8 * scalar.width - 1)
    else => refuse("its base can't be {scalar.name}")
  }

  var names = Map<Int, Name>()
  for word, written in uploaded.names {
    name = parse_name(word)
    number = i128.parse(written.text()) catch _ { refuse("{name} must be an integer") }
    if not (lowest <= number <= highest) { refuse("{name} must be from {lowest} to {highest}") }
    key = dictionary.name_key(number)
    if names.has(key) { refuse("{number} has two names") }
    names[key] = name
  }

  NamedType { kind, scalar, names }
}

// ## Messages

const braces = ascii_set("\{}")

// Reads a text such as "Speed is {speed:u16} km/h". A doubled brace stands for a plain one.
fn parse_message(text: Str, types: Map<Name, NamedType>) -> Message {
  claim if succeeds { result.is_printable() }

  if text.size > max_text_size { refuse("the text is over {max_text_size} bytes") }
  if text.chars.any(c => c.is_unsafe_to_print()) { refuse("the text has a control character") }

  var fields = List<Field>(), names = Set<Text>(), wording = "", rest = text
  proof printable.safe_chars(text)
  while rest.find_in(braces) is some(at) {
    invariant printable.is_printable(rest) and printable.is_printable(wording)

    brace = rest[at]
    proof printable.cut_in_two(rest, at)
    wording.add(rest[..at])
    if rest.get(at + 1) == brace {
      wording.push(brace)
      proof printable.cut_in_two(rest, at + 2)
      rest = rest[at + 2..]
    } else if brace == '{' and rest[at + 1..].cut('}') is (declaration, some(after)) {
      field = parse_field(replace(edit wording, ""), declaration, types)
      if not names.add(field.name) { refuse("two arguments are named {field.name}") }
      fields.push(field)
      proof printable.cut_in_two(rest, rest.size - after.size)
      rest = after
    } else {
      refuse("a brace has no partner")
    }
  }

  Message { fields, ending: wording + rest }
}

fn parse_field(take lead: Text, declaration: Str, types: Map<Name, NamedType>) -> Field {
  (word, some(type_text)) = declaration.cut(':') else refuse("an argument is written \{name:type}")
  name = parse_name(word)
  (type_name, after_bracket) = type_text.cut('[')
  count =
    parse_count(after_bracket) else refuse("the size of {name} must be [] or from [1] to [255]")
  if Name.of(type_name) is some(named) and types.get(named) is some(declared) {
    return Field { lead, name, scalar: declared.scalar, named, count }
  }

  scalar = Scalar.from_name(type_name) else refuse("the type of {name} is unknown")
  Field { lead, name, scalar, count }
}

fn parse_count(after_bracket: Str?) -> Count? {
  rest = after_bracket else return :one
  digits = try rest.strip_suffix("]")
  if digits.is_empty() { :counted } else { :fixed(try ArraySize.of(try digits.parse_digits(10))) }
}
