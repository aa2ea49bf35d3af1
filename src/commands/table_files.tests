// What the tests of solve and of bad tables put at the table's path, and how it's reached.
import file_details
import server/scenarios { main_host }

// A file that begins more or less as a table does.
pub data Lookalike { shared_bytes: SharedBytes, rest: List<u8> }
pub type SharedBytes = Int where 0 <= it <= 8

pub fn Lookalike.bytes(self) -> List<u8> { concat(["FOXGEES1"[..@shared_bytes], @rest]) }

pub fn is_expendable(bytes: [u8]) -> Bool { bytes.is_empty() or bytes.starts_with("FOXGEES") }

// How a command comes to the table's file.
pub data Route { is_named: Bool, links: Links }
pub type Links = Int where 0 <= it <= 2

pub fn Route.path(self) -> Path {
  if @is_named { "mine" } else { "foxgeese.table" }
}

pub fn Route.option(self) -> Text {
  if @is_named { " --table {@path().display()}" } else { "" }
}

// Makes the links, and returns the name that they lead to.
pub fn Route.lay(self) -> Text {
  var end = @path()
  for _ in 0..@links {
    next: Path = "{end}.target"
    main_host().run_function(() => file_details.make_symlink(next, end))
    end = next
  }

  end.display()
}
