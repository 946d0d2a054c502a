// These tests run the real main on a simulated machine.
import server/scenarios { run_command }

fn with_tool(scene: fn()) { scenarios.run(main, autostart: false, scene) }

test "a heat is played to its results" with scenarios {
  with_tool(() => {
    game = run_command("--seed 1", input: "rim brake\n".repeat(6))
    expect game.exit_code == 0 and game.stderr == ""
    expect game.stdout.contains("--- Tephra: 4th down") and game.stdout.contains("+25\n")
  })
}

test "requests and mistakes don't use up a move or change the dice" with scenarios {
  with_tool(() => {
    plain = run_command("--seed 1", input: "1\n".repeat(6)).stdout
    chatty = run_command("--seed 1", input: "help\nmap\nstandings\n\n7\n" + "1\n".repeat(6)).stdout
    expect chatty.contains("THE ROLL") and chatty.contains("Standings")
    expect chatty.count("That isn't a choice") == 2
    expect chatty.cut_text("Against").1 == plain.cut_text("Against").1
  })
}

test "quit, or the end of the input, leaves the game" with scenarios {
  with_tool(() => {
    game = run_command("", input: each("quit\n1\n", ""))
    expect game.exit_code == 0 and game.stdout.ends_with("walk down.\n")
    expect not game.stdout.contains("Against")
  })
}
