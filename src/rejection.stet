// Why a request is refused. The client is sent `ERR` and the case's name, and nothing changes.
pub type Rejection =
  | unknown    // The line isn't a command.
  | bad        // The command's arguments are wrong.
  | forbidden  // The command is for the other kind of client.
  | early      // A report reaches too far into the future.
  | no_such_site
  | no_such_transmitter
  | no_such_page
  | disabled    // A disabled site can't be forced.
  | keyed       // The console is on the air already.
  | not_keyed   // The console has no key on the air to move.
  | timed_out   // The console's key timed out, and it hasn't let go since.
  | busy        // A key or an alert is on that transmitter, or on one that overlaps it.
  | queue_full  // The console has eight unfinished pages of that kind.
  | down        // The log can't be read from the disk, or not within a second.
