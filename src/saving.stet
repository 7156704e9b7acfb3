// Where a page is written, and what the player is told if it can't be.
import cli
import file_details
import io
import system

// The limits in package.stet name this file too.
const default_name = "strip.svg"

pub data NotSaved { message: LogLine }

// Writes the page to what the player named with -o, even through a link. If they named nothing, it
// goes to the default file itself, and a link there is refused.
pub fn save(page: Str, out: cli.FileOrDash?) {
  io.save_or_print(destination(out), add => add(page)) catch io.Error(cause) {
    // `inside` puts "./" before the default name, and the player knows that file without it.
    path = if out is none { cause.path.trim_prefix("./") } else { cause.path }
    fail NotSaved { message: "can't write the strip: {io.Error { ..cause, path }}" }
  }
}

// Returns none for standard output.
fn destination(out: cli.FileOrDash?) -> Path? {
  if out is some(named) { return named.path() }

  // These are two paths to one file. A save to the guarded one follows no link, even one that's
  // made after we've looked, but only the plain one can write to a pipe or a device.
  working_folder: Path = "."
  guarded = working_folder.inside(default_name) else panic("the default is a plain name")
  plain: Path = default_name
  match file_details.metadata(plain, follow: false)?.kind {
    some(:link) => fail NotSaved {
      message: "{system.unquoted_line(default_name)} is a link, so use -o to name the file to write",
    }
    some(:pipe | :char_device) => plain
    else => guarded
  }
}
