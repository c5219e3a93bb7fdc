// Two files can't be replaced in one step. If the disk fails between them, this goes back.
import file_details
import io

// What a path led to. A file that's open can still be read after it's been replaced.
type Earlier { path: Path, file: io.File? }

// If `change` fails, this puts back the files that it replaced, and removes those that it made. It
// stops at one that can't be put back, so list each file before those that it needs.
pub fn on_failure<T: Owned>(paths: [Path], change: fn() -> T fails io.Error) -> T {
  earlier = paths.filter_map(path => remember(path) catch _ { none })
  change() catch error {
    for one in earlier {
      one.put_back() catch second {
        Log.line("relayout: can't put back the earlier file: {second.unquoted()}")
        break
      }
    }

    fail error
  }
}

// A device has nothing to put back.
fn remember(path: Path) -> Earlier? {
  found = io.stat(path) else return Earlier { path, file: none }
  if found.kind is :file { Earlier { path, file: io.open(path) } } else { none }
}

fn Earlier.put_back(self) {
  now = io.stat(@path) else return
  file = @file else return io.remove(file_details.resolve_link(@path))
  if not now.is_same_file(file.stat()) { io.save_with(@path, add => file.read_with(f: add)) }
}
