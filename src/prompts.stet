// Asking the player a question, and how they leave.
import io
import ./commands
import ./screen
import ./standings { Standings }
import ./views { View }

// The player has typed quit, or their input has ended.
pub type Quit {}

// Whether the latest thing that was read is the whole word quit, or the end of the input.
pub spec fn has_player_left() -> Bool {
  last io.Reader.read_line returned line
    and if line is some(bytes) { bytes.utf8_lossy().trim().lower_ascii() == "quit" }
}

// Asks until `parse` accepts a line, and answers any requests on the way from `view` and `table`.
pub fn ask<T: Owned>(
  edit input: io.Reader,
  view: View,
  table: Standings,
  question: Str,
  parse: fn(Str) -> T?,
) -> T {
  claim if fails Quit(_) { has_player_left() }

  loop {
    Console.print(question)
    bytes = input.read_line() else fail Quit {}
    line = bytes.utf8_lossy()
    if parse(line) is some(answer) { return answer }
    match commands.parse_request(line) {
      some(:help) => Console.print(screen.rules)
      some(:map) => Console.print(screen.map(view.course))
      some(:standings) => Console.print(screen.standings_table(table))
      some(:quit) => fail Quit {}
      some(:partial_quit) => Console.print("Type quit in full to abandon the contest.")
      none =>
        Console.print("That isn't a choice here. You can also type help, map, standings or quit.")
    }
  }
}

// Prints a new paragraph.
pub fn say(text: Str) {
  claim Console.print("\n{text}") called

  Console.print("\n{text}")
}
