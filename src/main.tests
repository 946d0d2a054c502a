// These tests run the real main on a simulated machine.
import server/scenarios { CommandResult, run_command }

fn with_tool(scene: fn()) { scenarios.run(main, autostart: false, scene) }

// Bids nothing and crawls down the rim. Whatever a crash leaves over is refused at the next bid.
fn careful_heats(count: Int) -> Text { ("0\n" + "rim brake\n".repeat(6)).repeat(count) }

// Types these words one to a line.
fn play_words(options: Str, words: Str) -> CommandResult {
  run_command(options, input: words.replace(" ", "\n") + "\n")
}

// What the game prints from the start of a heat, when these words are typed one to a line.
fn from_heat(heat: Int, options: Str, words: Str) -> Text {
  output = play_words(options, words).stdout
  output.cut_text("=== Heat {heat}").1 else panic("no such heat")
}

// --- The contest and its options ---

test "a contest has four heats and a champion" with scenarios {
  with_tool(() => {
    game = run_command("--seed 1", input: careful_heats(4))
    expect game.exit_code == 0 and game.stderr == ""
    expect game.stdout.count("=== Heat") == 4 and game.stdout.count("4th down") == 4
    expect game.stdout.contains("champion of the Cinders")
  })
}

const readme: [u8] = embed "../README.md"

test "the example in README.md runs as shown" with scenarios {
  with_tool(() => {
    output = play_words("--heats 1 --seed 15", "0 6 6 6 6 6 6").stdout
    blocks = readme.utf8_lossy().split_text("```text\n").map(part => "{part.cut_text("```").0}")
    expect blocks.size == 4 and blocks[1..].all(block => output.contains(block))
  })
}

test "a contest needs at least one heat" with scenarios {
  with_tool(() => {
    expect run_command("--heats 0").exit_code == 2
    expect run_command("--heats 1", input: careful_heats(1)).stdout.contains("Standings")
  })
}

test "an operand is refused, and no contest starts" with scenarios {
  with_tool(() => {
    game = run_command("--seed 5 extra")
    expect game.exit_code == 2 and game.stdout == "" and game.stderr.contains("operands")
  })
}

// --- Scores and the title ---

test "if everyone crashes, nobody scores or wins, and the bids stay paid" with scenarios {
  with_tool(() => {
    expect from_heat(1, "--heats 1 --seed 85", "0 6 6 6").ends_with("""
           Rider   Run                     Points
      out  You     crashed at Sulfur Bend      +0
      out  Vesna   crashed at Long Scoria      +0
      out  Tephra  crashed at Long Scoria      +0
      out  Bruno   crashed at Sulfur Bend      +0

           Standings  Points  Wins
      1st  You            15     0
      2nd  Vesna          12     0
      2nd  Tephra         12     0
      4th  Bruno           7     0

      You are the champion of the Cinders!

      """)
  })
}

test "of two equal times, the first takes the 30 points and the win" with scenarios {
  with_tool(() => {
    heat = from_heat(1, "--heats 1 --seed 15", "0 6 6 6 6 6 6")
    expect heat.contains("--- You: 1st down") and heat.contains("= 49s, but a tie isn't enough.\n")
    expect heat.contains("""
      1st  You     6 + 14 + 11 + 6 + 7 + 5 = 49s     +30
      2nd  Vesna   4 + 11 + 10 + 6 + 9 + 9 = 49s     +12
      """)
    expect heat.contains("1st  You            45     1\n2nd  Vesna          21     0\n")
  })
}

test "nobody starts with a win, and one only counts from the end of its heat" with scenarios {
  with_tool(() => {
    input = "standings\n15\nstandings\n" + "rim brake\n".repeat(6)
    [start, during, after] = run_command("--seed 3", input).stdout.split_text("Wins\n").list()[1..]
      else panic("not three tables")
    expect start.starts_with("""
      1st  You            15     0
      1st  Vesna          15     0
      1st  Bruno          15     0
      1st  Tephra         15     0
      """)
    expect start.contains("Bruno: 9 + 8 + 11 + 9 + 6 + 14 = 57s, into the lead")
    expect during.lines().first_items(4).all(row => row.ends_with("     0"))
    expect after.starts_with("1st  Bruno") and after.lines()[0].ends_with("     1")
  })
}

test "a title line follows each start line of the last heat, and a lone heat is a last heat"
    with scenarios {
  with_tool(() => {
    heats = each(1, 2)
    output = run_command("--seed 3 --heats {heats}", input: careful_heats(heats)).stdout
    (earlier, some(last)) = output.cut_text("=== Heat {heats}") else panic("no last heat")
    expect not earlier.contains("Title:")
    expect last.count("Title:") == 4 and last.count(" ---\nTitle: ") == 4
    if heats == 1 {
      expect last.contains("You: 1st down, no time to beat ---\nTitle: alive even with a crash.\n")
    }
  })
}

test "the moves that can't make the title line's time are marked" with scenarios {
  with_tool(() => {
    heat = from_heat(1, "--heats 1 --seed 5", "4")
    expect heat.contains("""
      1st     Tephra    2           13
      2nd     You       4           11
      3rd     Vesna     4           11
      4th     Bruno     7            8
      """)
    expect heat.contains("Tephra: 5 + 6 + 6 + 8 + 9 + 6 = 40s")
    expect heat.contains("--- You: 2nd down, 40s to beat ---\nTitle: alive with 39s or less.\n")
    expect heat.contains("""
      1  rim brake     ?              1   14s   1/216   0.5%    4.2%  44s no title
      2  rim gather    ?              3   10s  10/216   4.6%   12.0%  36s
      3  face brake    ?              1   12s   4/216   1.9%    7.4%  42s no title
      4  face gather   ?              3    8s  20/216   9.3%   17.6%  34s
      5  chute brake   cinders |      1    7s    1/36   2.8%   13.9%  37s
      6  chute gather  cinders |      3    4s    6/36  16.7%   25.0%  30s
      Your move?
      """)
  })
}

// --- Typing ---

test "case, spacing and line ends make no difference" with scenarios {
  with_tool(() => {
    expect run_command("--heats 1 --seed 5", input: "BID 4\r\n Chute  G\r\n?\r\nfb")
      == play_words("--heats 1 --seed 5", "4 6 help 3")
  })
}

test "a move that's typed after a crash is taken as the next heat's bid" with scenarios {
  with_tool(() => {
    output = play_words("--heats 2 --seed 12", "4 4 4 4 4").stdout
    (first, some(second)) = output.cut_text("=== Heat 2") else panic("no second heat")
    expect first.contains("You       4           11\n") and first.count("You take the face") == 3
    expect first.contains("You: crashed at The Kiln.\n")
    expect second.contains("Your bid? (0 to 11)\n")
      and second.contains("You       4            7\n")
  })
}

test "requests and mistakes don't use up a move or change the dice" with scenarios {
  with_tool(() => {
    plain = run_command("--seed 1", input: "0\n" + "1\n".repeat(6)).stdout
    chatty =
      run_command("--seed 1", input: "0\nhelp\nmap\nstandings\n\n7\n" + "1\n".repeat(6)).stdout
    expect chatty.contains("THE ROLL")
      and chatty.contains("THE TITLE")
      and chatty.contains("no title")
      and chatty.contains("broken by heats won")
    expect chatty.count("Standings") == 2
    expect chatty.count("That isn't a choice") == 2
    expect chatty.cut_text("Against").1 == plain.cut_text("Against").1
  })
}

test "a refused bid costs nothing and doesn't change the dice" with scenarios {
  with_tool(() => {
    plain = run_command("--seed 1", input: careful_heats(4)).stdout
    refused = run_command("--seed 1", input: "16\n-1\nlots\nmap\n" + careful_heats(4)).stdout
    expect plain.cut_text("Points left").1 is some(rest) and refused.ends_with(rest)
  })
}

test "the other requests may be cut short" with scenarios {
  with_tool(() => {
    expect run_command("--seed 12", input: "h\nm\ns\n").stdout
      == run_command("--seed 12", input: "help\nmap\nstandings\n").stdout
  })
}

// --- Leaving ---

test "quit, or the end of the input, leaves the game" with scenarios {
  with_tool(() => {
    game = run_command("", input: each("quit\n1\n", "0\nQUIT\n1\n", "", "0"))
    expect game.exit_code == 0 and game.stdout.ends_with("walk down.\n")
    expect not game.stdout.contains("Against")
  })
}

test "quitting in the middle of a run ends the contest there" with scenarios {
  with_tool(() => {
    game = play_words("--heats 1 --seed 5", "4 6 quit 6")
    expect game.exit_code == 0 and game.stdout.count("You take the") == 1
    expect game.stdout.contains("Stretch 2:") and game.stdout.count("Your move?") == 2
    expect game.stdout.ends_with("\"face brake\")\n\nYou shoulder your sled and walk down.\n")
    for unseen in ["--- Vesna", "--- Bruno", "Standings", "champion"] {
      expect not game.stdout.contains(unseen)
    }
  })
}

test "a word that's short of quit only gets a reminder, and the same question" with scenarios {
  with_tool(() => {
    game = run_command("--seed 12", input: "q\n4\n QU \nqui\n4\nQuit\n")
    reminder = "Type quit in full to abandon the contest.\n"
    at_bid = "Your bid? (0 to 15)\n" + reminder
    at_move = "Your move? (1 to 6, or such as \"face brake\")\n" + reminder
    expect game.stdout.count(at_bid) == 1 and game.stdout.count(at_move) == 2
    expect game.stdout.replace(at_bid, "").replace(at_move, "")
      == run_command("--seed 12", input: "4\n4\nquit\n").stdout
    expect game.exit_code == 0 and game.stdout.ends_with("You shoulder your sled and walk down.\n")
  })
}

// --- Bidding ---

test "a bid has to be affordable, and the highest starts last" with scenarios {
  with_tool(() => {
    output = run_command("--seed 1", input: "16\n-1\nrim brake\n15\n").stdout
    expect output.contains("You can't bid 16.") and output.contains("You can't bid -1.")
    expect output.contains("4th     You      15            0\n")
    expect output.contains("--- You: 4th down")
  })
}

test "a player with no points can only bid 0" with scenarios {
  with_tool(() => {
    output = play_words("--heats 2 --seed 106906", "15 6 6 1 0").stdout
    (first, some(second)) = output.cut_text("=== Heat 2") else panic("no second heat")
    expect first.contains("You: crashed at")
    expect second.contains("Your bid? (0 to 0)\nYou can't bid 1.\nYour bid? (0 to 0)\n\nStarts")
    expect second.contains("1st     You       0            0\n")
    expect second.contains("--- You: 1st down, no time to beat ---\nTitle: out of reach.\n")
  })
}

// Each computer rider's row of the first auction, without their place in the order.
fn rival_bids(seed: Int, heats: Int, your_bid: Int) -> List<Text> {
  output = run_command("--seed {seed} --heats {heats}", input: "{your_bid}\n").stdout
  (_, some(rest)) = output.cut_text("Points left\n") else panic("no auction")
  rest.lines()
    .first_items(4)
    .filter(row => not row.contains("You"))
    .map(row => "{row[3..]}")
    .sorted()
}

test "bids are sealed, so yours doesn't change a computer rider's" with scenarios {
  with_tool(() => {
    seed = each(1..=5)
    heats = each(1, 4)
    expected = rival_bids(seed, heats, 0)
    expect expected.size == 3
    for bid in 1..=15 { expect rival_bids(seed, heats, bid) == expected }
  })
}

test "a distant rival keeps the hope that the leader's bid gives it" with scenarios {
  with_tool(() => {
    // Bruno has 42 points and a win, and Vesna has 9. The last word is a crash.
    heat = from_heat(2, "--heats 2 --seed 53", "0 6 6 6 0 6")
    expect heat.contains("""
      Starts  Rider   Bid  Points left
      1st     You       0           15
      2nd     Vesna     0            9
      3rd     Tephra    2           12
      4th     Bruno     7           35
      """)
    expect heat.contains(
      "--- Vesna: 2nd down, no time to beat ---\nTitle: alive with any finish.\n"
    )

    // With another heat to come, she makes her usual bid.
    expect from_heat(2, "--heats 3 --seed 53", "0 6 6 6 0").contains("Vesna     6            3\n")
  })
}

test "a chaser who would lose a tie on wins keeps a point in hand" with scenarios {
  with_tool(() => {
    // You have 46 points and 2 wins, and Bruno and Tephra 19 and none.
    heat = from_heat(3, "--heats 3 --seed 317", "9 4 2 5 4 5 3 20 2 2 1 4 2 3 0")
    expect heat.contains("Bruno     2           17\n")
      and heat.contains("Tephra    2           17\n")
    expect heat.contains("1st     You       0           46\n2nd     Vesna     0            6\n")
  })
}

// --- How the rivals ride ---

test "of two last moves at the same odds, a rival takes the quicker" with scenarios {
  with_tool(() => {
    heat = from_heat(1, "--heats 2 --seed 106906", "15")
    expect heat.contains(
      "Glass Gully   62s  chute brake   ? ash      10/216       1  1+1   wobble\n"
    )
    expect heat.contains("Vesna: 10 + 12 + 8 + 9 + 13 + 10 = 62s")
  })
}

test "a rival whose time doesn't matter still takes the better move" with scenarios {
  with_tool(() => {
    heat = from_heat(2, "--seed 12", "0 cg cg cg cg cg cg ".repeat(2))
    (_, some(run)) =
      heat.cut_text("--- Bruno: 4th down, no time to beat ---\n") else panic("Bruno isn't last")
    expect run.lines()[4].starts_with("Ash Apron") and run.lines()[4].contains("face brake")
  })
}
