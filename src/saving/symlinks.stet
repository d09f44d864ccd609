// Looks at the symbolic links in the output folder. The runtime refuses to follow one out of it,
// and prints advice on package.stet that our users can't act on, so it's never asked to.
import file_details
import io
import system

// The most that Linux follows for one path. Any more are taken for a loop.
const max_symlinks = 40

pub fn is_symlink(path: Path) -> Bool { file_details.metadata(path, follow: false)?.kind == :link }

// A symlink is out of reach if it can't be followed within its folder, whatever the reason.
pub type Comparison = same_file | different | out_of_reach

// Compares `file` with what the symlink `name` in the folder `top` points to.
pub fn compare(top: Path, name: Str, file: Path) -> Comparison {
  {
    if not stays_inside(top, name) { return :out_of_reach }
    if io.is_same_file("{top}/{name}", file) { :same_file } else { :different }
  } catch _ {
    :out_of_reach
  }
}

// Whether following `name` comes to an end, at a file or at nothing, without leaving the folder.
fn stays_inside(top: Path, name: Str) -> Bool {
  folder = io.Folder.open_to_read(top)
  var reached = List<Text>(), ahead: List<Text> = [name], followed = 0
  while not ahead.is_empty() {
    step = ahead.remove(0)
    if step == ".." {
      _ = reached.pop() else return false
      continue
    }

    reached.push(step)
    path = reached.join("/")
    stat = folder.stat(path) else return true
    if stat.kind is :folder { continue }
    if stat.kind is not :link { return true }
    _ = reached.pop()
    followed += 1
    if followed > max_symlinks { return false }
    target = system.decode_file_name(file_details.link_target_in(folder, path))
    var steps = steps_of(target)
    if target.starts_with("/") {
      way_in = steps_of(io.real_path(top))
      if steps.first_items(way_in.size) != way_in { return false }
      steps.remove_range(0, way_in.size)
      reached.clear()
    }

    ahead = steps + ahead
  }

  true
}

fn steps_of(path: Str) -> List<Text> {
  path.split('/').filter(step => step is not "" | ".").map(step => "{step}")
}
