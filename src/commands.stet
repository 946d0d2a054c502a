// What the player can type.
import ./runs { Move, Pace, all_moves }
import ./slope { Line }

// These are understood at every prompt. Quitting can't be undone, so it takes the whole word.
pub type Request = help | map | standings | quit | partial_quit

pub fn parse_request(line: Str) -> Request? {
  word = line.trim().lower_ascii()
  if word == "?" { return :help }
  if word == "quit" { return :quit }
  if abbreviates(word, "quit") { return :partial_quit }
  [Request.help, :map, :standings].first_where(request => abbreviates(word, request.name))
}

// Reads a number from the menu, or a line and a pace, as in "6", "chute gather", "c g" or "cg".
pub fn parse_move(text: Str) -> Move? {
  lower = text.lower_ascii()
  match lower.words().list() {
    [word] if word.to_int() is some(number) => {
      if 1 <= number <= all_moves.size { all_moves[number - 1] } else { none }
    }
    [word] if word.size == 2 and word.is_ascii() => named_move(word[..1], word[1..])
    [line, pace] => named_move(line, pace)
    else => none
  }
}

fn named_move(line_word: Str, pace_word: Str) -> Move? {
  Move {
    line: try Line.all.first_where(line => abbreviates(line_word, line.name)),
    pace: try Pace.all.first_where(pace => abbreviates(pace_word, pace.name)),
  }
}

// Reads "3", "bid 3" or "b 3". Whether the rider can afford it is for the standings to say.
pub fn parse_bid(text: Str) -> Int? {
  lower = text.lower_ascii()
  match lower.words().list() {
    [number] => number.to_int()
    [word, number] if abbreviates(word, "bid") => number.to_int()
    else => none
  }
}

fn abbreviates(word: Str, name: Str) -> Bool { not word.is_empty() and name.starts_with(word) }
