test parse_request {
  "help"  => :help
  "?"     => :help
  " MAP " => :map
  "s"     => :standings
  "Quit " => :quit
  "q"     => :partial_quit
  " QU "  => :partial_quit
  "qui"   => :partial_quit
  "p"     => none
  ""      => none
  "quite" => none
}

test parse_move {
  "1"                    => Move { line: :rim, pace: :brake }
  " 6 "                  => Move { line: :chute, pace: :gather }
  "Face  GATHER"         => Move { line: :face, pace: :gather }
  "c b"                  => Move { line: :chute, pace: :brake }
  "rg"                   => Move { line: :rim, pace: :gather }
  "0"                    => none
  "7"                    => none
  "-9223372036854775808" => none
  ""                     => none
  "é"                    => none
  "rim"                  => none
  "rim face"             => none
  "rim brake now"        => none
}

test parse_bid {
  "3"                    => 3
  " Bid  12 "            => 12
  "b 3"                  => 3
  "bids 3"               => none
  "1 2"                  => none
  ""                     => none
  "2.5"                  => none
  "99999999999999999999" => none
}

test "every move can be typed in full" {
  move = each(all_moves)
  expect parse_move("{move.line.name} {move.pace.name}") == move
}

test "no line is both a request and a move" (line: Text) {
  expect parse_request(line) is none or parse_move(line) is none
}
