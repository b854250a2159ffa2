// Parses a line from a build machine or an engineer into a request. README.md lists the commands.
import shlex

const max_upload_size = 16 << 20

pub type UploadSize = Int where 0 <= it <= max_upload_size

pub type Request = upload(size: UploadSize) | boots | status

// The connection is closed after a `fatal` mistake, since what follows may not be commands.
pub type BadRequest = fatal(why: Text) | minor(why: Text)

pub fn parse(line: [u8]) -> Request fails BadRequest {
  text = line.utf8() else fail :fatal("that isn't a command")
  words = shlex.split(text) else fail :fatal("a quote isn't closed")
  match words[..] {
    ["UPLOAD", ..] => :upload(
      upload_size(words) else fail :fatal("UPLOAD takes a size of at most {max_upload_size} bytes")
    )
    ["BOOTS"] => :boots
    ["STATUS"] => :status
    ["BOOTS" | "STATUS", ..] => fail :minor("{words[0]} takes no arguments")
    else => fail :fatal("that isn't a command")
  }
}

fn upload_size(words: [Text]) -> UploadSize? {
  [_, size] = words else return none
  UploadSize.of(try size.parse_digits(10))
}
