// The command that mends a missing or bad table, as it would be typed at a shell.
import shlex
import system

// Takes the table's name, if the person gave one.
pub fn solve_command(name: Str?) -> Text {
  given = name else return "foxgeese solve"

  // A separate word that begins with a dash would be taken for an option.
  separator = if given.starts_with("-") { "=" } else { " " }
  "foxgeese solve --table{separator}{shell_word(given)}"
}

expect solve_command("my table") == "foxgeese solve --table 'my table'"
expect solve_command("-t") == "foxgeese solve --table=-t"
expect solve_command("a\tb") == `foxgeese solve --table "$(printf 'a\011b')"`

// What a terminal can't show is spelled by printf, since not every shell has $'…'.
fn shell_word(name: Str) -> Text {
  if not name.chars.any(char => char.is_unsafe_to_print()) { return shlex.quote(name) }

  // A shell drops the line breaks at the end of a command's output.
  if name.strip_suffix("\n") is some(start) { return "{shell_word(start)}'\n'" }

  spelled = system.raw_name_bytes(name).map(byte => {
    if byte.is_letter() { "{Char(byte)}" } else { "\\{byte.to_radix(8, 3)}" }
  })

  "\"$(printf '{spelled.join("")}')\""
}
