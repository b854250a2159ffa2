// Writes the lines of a listing or a watch, counts its records, and sends them in large pieces.
import codec
import time
import server/listener
import ./boot { Boot }
import ./dictionary { Dictionary }
import ./expansion { Expansion, Mark }
import ./lookalike
import ./printable
import ./search { Search, Show, Verdict }
import ./state { RecordKey, StoredRecord }

const max_unsent_bytes = 32 << 10

pub type Reply { pub readonly unsent: Text = "", pub readonly shown: Int = 0 }

pub fn new() -> Reply { Reply {} }

// Expands one of this boot's records, and adds its line if the search wants it.
pub fn Reply.add_record(
  edit self,
  search: Search,
  row: Boot,
  loaded: Frozen<Dictionary>?,
  key: RecordKey,
  stored: StoredRecord,
) -> Verdict {
  // **One record, one line.** Whatever its bytes, a record that's shown adds one printable line.
  claim if loaded?.is_printable() else true {
    @unsent.starts_with(old @unsent)
      and if @shown == old @shown {
        @unsent == old @unsent
      } else {
        @shown == old @shown + 1 and printable.is_listed_line(@unsent.bytes[old @unsent.size..])
      }
  }

  expanded = expansion.expand(row.build, loaded, stored.record)
  verdict = search.judge(expanded)
  if verdict is :wanted {
    @unsent.add(record_line(row, key, stored, expanded, search.show))
    @shown += 1
  }

  verdict
}

pub fn Reply.add_dispute(edit self, number: Int, row: Boot) {
  @unsent.add(dispute_line(number, row))
}

pub fn Reply.has_enough_to_send(self) -> Bool { @unsent.size >= max_unsent_bytes }

pub fn Reply.send(edit self, edit connection: listener.Connection) {
  claim before listener.Connection.send(_, bytes) { bytes == old @unsent }

  if not @unsent.is_empty() { connection.send(replace(edit @unsent, "")) }
}

// `unsearchable` counts the raw records that the conditions couldn't look into.
pub fn Reply.last_line(self, search: Search, unsearchable: Int) -> Text {
  if search.conditions.is_empty() { "OK {@shown}" } else { "OK {@shown} undecoded={unsearchable}" }
}

// ## Lines

fn dispute_line(number: Int, row: Boot) -> Text {
  claim printable.is_listed_line(result)

  "disputed unit={row.id.unit} boot={number}\n"
}

// What a unit sent comes last, after the mark, so it can't pass for any other part of the line.
fn record_line(
  row: Boot,
  key: RecordKey,
  stored: StoredRecord,
  expanded: Expansion,
  show: Show,
) -> Text {
  claim if expanded.is_printable() { printable.is_listed_line(result) }

  // A message is never cut short or changed.
  claim if expanded is :decoded(decoded) { result.bytes.ends_with(decoded.text.bytes + "\n") }

  // With just the text, it still can't be one of a watch's own lines.
  claim if show is :text {
    result != "watching\n"
      and every unit: u32, number: Int { result != "disputed unit={unit} boot={number}\n" }
  }

  // A raw record keeps its mark, and no message can be made to read as one.
  claim if show is :text {
    match expanded {
      :raw(mark) => lookalike.is_marked(result, mark)
      :decoded(_) => every mark: Mark { not lookalike.is_marked(result, mark) }
    }
  }

  if show is :text
      and expanded is :decoded(decoded)
      and not lookalike.passes_for_another_line(decoded.text) {
    return "{decoded.text}\n"
  }

  (number, sequence, _) = key
  record = stored.record
  message = record.message().map(it => "{it}") else "?"
  body = match expanded {
    :decoded(decoded) => "ok: {decoded.text}"
    :raw(mark) => "{mark.name}: <{codec.hex(record.arguments() else record.bytes)}>"
  }

  if show is :text { return "message={message} {body}\n" }

  received = time.format_ms(stored.received)
  spec head = "{received} unit={row.id.unit} boot={number} seq={sequence} message={message} "
  prove if expanded.is_printable() { printable.is_printable(body) }
  prove if expanded.is_printable() { printable.is_listed_line(head + body + "\n") } by {
    printable.line(head + body)
  }

  "{received} unit={row.id.unit} boot={number} seq={sequence} message={message} {body}\n"
}

// With just the text, nothing of a record's time, unit, boot or sequence number is left.
pub proof fn same_text_in_any_boot(
  a: (Boot, RecordKey, StoredRecord),
  b: (Boot, RecordKey, StoredRecord),
  expanded: Expansion,
) {
  require a.2.record == b.2.record
  claim record_line(a.0, a.1, a.2, expanded, :text) == record_line(b.0, b.1, b.2, expanded, :text)
}
