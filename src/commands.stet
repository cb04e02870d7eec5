// The command line. The comments on these types are its help.
import cli

// Keeps track of which editors have seen each book. Run it in the folder that has publishers.txt.
pub data Options { command: Command }

pub Options is cli.Cli { command as "COMMAND" }

pub type Command =
  | editors  // list the editors
