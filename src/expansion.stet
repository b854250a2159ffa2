// Turns a record into text, or says why it has to stay raw.
import ./boot { Build }
import ./datagram { Record }
import ./dictionary { Dictionary, Name }
import ./packing
import ./printable
import ./value { Value }

pub type Expansion = decoded(Decoded) | raw(Mark)

pub data Decoded { text: Text, arguments: List<Argument> }
pub data Argument { name: Name, value: Value }

pub type Mark =
  | torn             // The datagram ended partway through the record.
  | unannounced      // The boot hasn't said which build it runs.
  | disputed         // Two boots seem to share an id.
  | no_dictionary    // The build's dictionary hasn't arrived.
  | unknown_message  // The dictionary doesn't have the message's number.
  | misfit           // The bytes don't exactly fit the message's arguments.

pub spec fn Expansion.is_printable(self) -> Bool {
  if self is :decoded(decoded) { printable.is_printable(decoded.text) } else { true }
}

// `loaded` may be any build's dictionary. This checks that itself, so that no mistake in a caller's
// cache can bring the wrong one.
pub fn expand(build: Build, loaded: Frozen<Dictionary>?, record: Record) -> Expansion {
  // **The right dictionary.** Any text comes from a dictionary of the boot's own build.
  claim if result is :decoded(_) {
    loaded is some(own)
      and build == :known(own.build)
      and identical(result, decode(own.value, record))
  }

  // Nothing is held back once the build is known and its dictionary is there.
  claim if loaded is some(own) and build == :known(own.build) {
    identical(result, decode(own.value, record))
  }

  claim if loaded?.is_printable() else true { result.is_printable() }

  if build is :known(id) and loaded is some(own) and own.build == id {
    return decode(own.value, record)
  }

  if record.is_torn() { return :raw(:torn) }
  match build {
    :unannounced => :raw(:unannounced)
    :disputed => :raw(:disputed)
    :known(_) => :raw(:no_dictionary)
  }
}

fn decode(own: Dictionary, record: Record) -> Expansion {
  // **An exact fit.** A whole record of a known message is decoded if its bytes fit, and is marked
  // as a misfit if they don't. No other record is decoded.
  claim match (record.message(), record.arguments()) {
    (some(number), some(bytes)) => match own.messages.get(number) {
      some(message) => if packing.fits(message.fields, bytes) {
        result is :decoded(_)
      } else {
        result is :raw(:misfit)
      }
      none => result is :raw(:unknown_message)
    }
    else => result is :raw(:torn)
  }

  // **Its own bytes.** Each argument has its declared name, and is read from its own piece.
  claim if result is :decoded(decoded) {
    record.message() is some(number)
      and own.messages.get(number) is some(message)
      and record.arguments() is some(bytes)
      and packing.split(message.fields, bytes) is some(pieces)
      and decoded.arguments.size == message.fields.size
      and every i, field in message.fields {
        decoded.arguments[i].name == field.name
          and identical(decoded.arguments[i].value, value.read(own, field, pieces[i]))
      }
  }

  // Whatever the unit sent, the text is as printable as the dictionary's wording.
  claim if own.is_printable() { result.is_printable() }

  (some(number), some(bytes)) = (record.message(), record.arguments()) else return :raw(:torn)
  message = own.messages.get(number) else return :raw(:unknown_message)
  pieces = packing.split(message.fields, bytes) else return :raw(:misfit)

  var text = "", arguments = List<Argument>()
  for index, field in message.fields {
    invariant if own.is_printable() { printable.is_printable(text) }

    argument = Argument { name: field.name, value: value.read(own, field, pieces[index]) }
    text.add(field.lead)
    text.add(argument.value.show())
    arguments.push(argument)
  }

  :decoded(Decoded { text: text + message.ending, arguments })
}
