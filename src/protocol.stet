// Parses a line from a build machine or an engineer into a request. README.md lists the commands.
import shlex
import ./search { Command, Search }

const max_upload_size = 16 << 20

pub type UploadSize = Int where 0 <= it <= max_upload_size

pub type Request =
  | upload(size: UploadSize)
  | records(Search)
  | watch(Search)
  | boots
  | wanted
  | status

// The connection is closed after a `fatal` mistake, since what follows may not be commands.
pub type BadRequest = fatal(why: Text) | minor(why: Text)

pub fn parse(line: [u8], now: Moment) -> Request fails BadRequest {
  text = line.utf8() else fail :fatal("that isn't a command")
  (command, rest) = text.trim().cut(' ')
  arguments = (rest else "").trim()
  match command {
    "UPLOAD" => :upload(
      upload_size(arguments)
        else fail :fatal("UPLOAD takes a size of at most {max_upload_size} bytes")
    )
    "READ" => :records(parse_search(arguments, :read, now))
    "UNDECODED" => :records(parse_search(arguments, :undecoded, now))
    "TIMELINE" => :records(parse_search(arguments, :timeline, now))
    "WATCH" => :watch(parse_search(arguments, :watch, now))
    "BOOTS" | "WANTED" | "STATUS" if arguments != "" => fail :minor("{command} takes no arguments")
    "BOOTS" => :boots
    "WANTED" => :wanted
    "STATUS" => :status
    else => fail :fatal("that isn't a command")
  }
}

fn upload_size(text: Str) -> UploadSize? { UploadSize.of(try text.parse_digits(10)) }

fn parse_search(text: Str, command: Command, now: Moment) -> Search fails BadRequest {
  words = shlex.split(text) else fail :minor("a quote isn't closed")
  search.parse(words, command, now) catch e { fail :minor(e.why) }
}
