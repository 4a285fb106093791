// Parses the lines that clients send. README.md describes each request.

// A receiver site reports what it hears, and a dispatch console operates the voter.
pub type Role = site | console

pub data SignIn { role: Role, token: Text }

// What any client may ask.
pub type Query = sites

pub type Request = query(Query)

pub type Unreadable =
  | unknown  // It isn't a command.
  | bad      // The command's arguments are wrong.

pub fn parse_sign_in(line: [u8]) -> SignIn? {
  match (try line.utf8()).words().list() {
    ["SITE", token] => SignIn { role: :site, token }
    ["CONSOLE", token] => SignIn { role: :console, token }
    else => none
  }
}

pub fn parse(line: [u8]) -> Request {
  text = line.utf8() else fail Unreadable.unknown
  match text.words().list() {
    ["SITES"] => :query(:sites)
    ["SITES", ..] => fail Unreadable.bad
    else => fail Unreadable.unknown
  }
}
