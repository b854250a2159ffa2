// Finds the messages that would pass for some other line, if they were shown by themselves. It goes
// by the finished text, since a unit can spell one out across wording and several arguments.
import time
import ./expansion { Mark }

pub fn passes_for_another_line(text: Str) -> Bool {
  text.starts_with("OK")
    or text.starts_with("ERR")
    or text.trim_end() == "watching"
    or (text.starts_with("disputed unit=") and text.contains(" boot="))
    or (begins_like_a_record(text) and has_mark(text))
}

fn begins_like_a_record(text: Str) -> Bool {
  text.starts_with("message=")
    or (text.cut_text(" unit=") is (first, some(_)) and time.parse(first) is not none)
}

// `ok` counts too, or one message could pass for another that has kept its number and mark.
fn has_mark(text: Str) -> Bool {
  text.contains(" ok: ") or Mark.all.any(mark => text.contains(" {mark.name}: "))
}

// It begins as a raw record's line does with `show=text`.
pub spec fn is_marked(line: [u8], mark: Mark) -> Bool {
  line.starts_with("message=") and appears_at(line, " {mark.name}: ", line.find_or_end(' '))
}
