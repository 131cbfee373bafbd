// The lines that the daemon reads, and its replies. README.md describes them.

pub const max_line_size = 1024

pub type Request = list

pub fn parse_request(line: [u8]) -> Request? {
  match (try line.utf8()).words().list() {
    ["list"] => :list
    else => none
  }
}

pub type Reply = bad_request

pub fn Reply.line(self) -> Text {
  match self {
    :bad_request => "error bad-request\n"
  }
}
