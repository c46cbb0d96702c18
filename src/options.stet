// The command line. The comments on Options are what --help prints.
import cli
import ./export { Paths }

// Plans the order in which a trial tests its questions, and keeps the plan in FILE.
pub data Options {
  file: cli.File,
  out: cli.File?,  // where w writes the procedure, in place of procedure.txt
  print: Bool,     // print the plan's procedure and exit
} where not print or out is none, "--out is for w, so it can't be used with --print"

pub Options is cli.Cli { file as "FILE", out as "--out TEXT_FILE" }

pub fn Options.paths(self) -> Paths {
  procedure: Path = if @out is some(chosen) { chosen.path() } else { "procedure.txt" }
  Paths { plan: @file.path(), procedure }
}
