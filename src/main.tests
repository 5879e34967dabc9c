// These tests run the real main on a simulated machine.
import server/scenarios { run_command }
import ./helpers { unwrapped }

// What the game prints for these lines, with its wrapping undone.
fn transcript(lines: Str, seed: Int = 1) -> Text {
  result = run_command("--seed {seed}", input: lines)
  expect result.exit_code == 0 and result.stderr == ""
  unwrapped(result.stdout)
}

fn with_game(scene: fn()) { scenarios.run(main, autostart: false, scene) }

test "a week at home, and then a work party" with scenarios {
  with_game(() => {
    text = transcript("home\ncall field\n")
    expect text.contains("The brush is grubbed out.") and text.contains("The trees are down.")
    expect text.contains("Week 3, year 1: 3 weeks of spring left")
      and text.contains(" 4 of 100 hands")
  })
}

test "mistakes are explained, and the week stays" with scenarios {
  with_game(() => {
    text = transcript("dance\ncall\ncall hay\nhome well\ncall field\ncall well fairley\n")
    expect text.contains("That isn't a command.") and text.contains("Say it like this: call JOB")
    expect text.contains("Mow the meadow: only in summer.")
      and text.contains("You can't dig the well shaft alone.")
    expect text.contains("You need no party") and text.contains("so you hold off")
    expect not text.contains("Week 2")
  })
}

test "nothing is read after quit" with scenarios {
  with_game(() => {
    expect transcript("quit\nrest\n").ends_with("The village will remember you.")
  })
}

test "a seed that isn't a number is refused" with scenarios {
  with_game(() => { expect run_command("--seed soon").exit_code == 2 })
}

test "asking around shows each refusal's reason, and the diary keeps it" with scenarios {
  with_game(() => {
    before = transcript("ask well\ndiary\n")
    expect before.contains("Ashby - - - - - -")
      and before.contains(`Ashby "There's fever in the house."`)
    expect before.contains("The diary has nothing on that yet.")

    page = each("diary", "diary 1", "diary ashby", "diary all")
    (_, some(after)) = transcript("call well mon\n{page}\n").cut_text("Week 1, spring of year 1")
      else panic("no page")
    expect after.contains(`The Ashbys said no: "There's fever in the house."`)
  })
}

test "the list of neighbors adds up each household's goodwill" with scenarios {
  with_game(() => {
    expect transcript("help ashby\nneighbors\n").contains("Goodwill 3: fair +1, they owe you 2.")
  })
}

test "a refusal cites the week and the work that really happened" with scenarios {
  with_game(() => {
    expect transcript("rest\ncall well\nask well\n", seed: 5).contains(
      `Brandt "We came in week 2 to dig the well shaft. You've yet to do a thing for us." (Mon)`
    )
  })
}

test "a chore that the player has ended isn't on the next week's board" with scenarios {
  with_game(() => {
    move = each("lend saw ashby", "help ashby")
    (before, some(after)) =
      transcript("{move}\n", seed: 191).cut_text("== Week 2") else panic("the move takes the week")
    expect before.contains("The Ashbys: a broken fence.")
    expect not after.contains("The Ashbys: a broken fence.")
  })
}

test "an absence isn't shown under a party that the player was at" with scenarios {
  with_game(() => {
    text = transcript("call well\ncall well\ndiary fairley\n", seed: 172)
    (_, some(page)) = text.cut_text("Week 2, spring of year 1") else panic("no page")
    expect page.contains("Mon You called a party to line the well.")
    expect page.contains("Thu The Fairleys noticed that you stayed away")
  })
}

const readme: [u8] = embed "../README.md"

test "the README's example runs as shown" with scenarios {
  text = readme.utf8_lossy()
  example = text.split_text("```").get(1) else panic("there's no example")
  typed = example.lines().filter_map(line => line.strip_prefix("> "))
  printed = example.lines().filter(line => not line.starts_with("> ")).join("\n")
  with_game(() => {
    output = run_command("--seed 1", input: "{typed.join("\n")}\n").stdout
    var rest = output[..]
    for excerpt in printed.split_text("...") {
      expect rest.contains(excerpt)
      rest = rest.cut_text(excerpt).1 else panic("it was just found")
    }
  })
}

// Whole games, each with exactly what it prints.
const games = embed "games/"

fn check_game(name: Str, seed: Int, lines: Str) {
  (_, printed) =
    games.first_where(game => game.0 == "{name}.txt") else panic("there's no such game")
  with_game(() => {
    result = run_command("--seed {seed}", input: "{lines.replace("; ", "\n")}\n")
    expect result.exit_code == 0 and result.stderr == ""
    expect result.stdout == printed.utf8_lossy()
  })
}

test "a booking is shown, keeps its week and is held" with scenarios {
  check_game(
    "held",
    1,
    "book well 2 wed; week; neighbors; call well; ask well; rest; help holt; call well wed; call well; diary 1",
  )
}

test "mowing and stacking are both booked in spring" with scenarios {
  check_game(
    "hay",
    6,
    "rest; book hay 6 tue; rest; book hay 7 wed; rest; rest; rest; call hay; call hay",
  )
}

test "a booking is turned down with the reason" with scenarios {
  check_game(
    "turned_down",
    1,
    "book well 1 mon; book well 6 mon; book well mon; book field 2 mon; book hay 5 mon; book wheat 2 mon; cancel well; book well 3 mon; book well 3 tue; book well 2 tue; diary 1",
  )
}

test "a short crew books nothing, and each refusal is heard" with scenarios {
  check_game(
    "short",
    28,
    "book well 2 wed brandt corrigan; book well 3 wed brandt corrigan; book well 4 thu brandt corrigan garner",
  )
}

test "a promise outweighs a chore and a neighbor" with scenarios {
  check_game("despite_a_chore", 14, "book well 2 thu; rest; call well; diary")
}

test "calling off at once costs nothing" with scenarios {
  check_game(
    "called_off_at_once",
    1,
    "book well 2 wed; book well 4 sat; cancel well; neighbors; diary 1",
  )
}

test "calling off later lets the crew down" with scenarios {
  check_game(
    "let_down",
    1,
    "book well 2 wed garner holt; rest; cancel well; neighbors; ask well; help holt; neighbors; diary garner",
  )
}

test "a household with a fever stays home despite its goodwill, and isn't missed" with scenarios {
  check_game(
    "fever_outweighs_goodwill",
    58,
    "help eklund; neighbors; ask well; call well wed eklund corrigan",
  )
}

test "a host misses the nurse, and not the household that's nursed" with scenarios {
  check_game("nursed_household_not_missed", 58, "call well; help eklund; ask well")
}

test "a neighbor's party does without a household that has a fever" with scenarios {
  check_game("fever_at_a_neighbors_party", 323, "rest; rest; rest; diary 3")
}

test "nursing earns two favors, ends the fever and is no excuse" with scenarios {
  check_game("nursing_earns_two_favors", 44, "call well; help holt")
}

test "a household with a fever promises only a day after it" with scenarios {
  check_game(
    "booked_after_a_fever",
    122,
    "help fairley; book well 3 mon fairley brandt; book well 6 mon fairley brandt",
  )
}

test "a household that promised before it fell ill is laid up, and still comes" with scenarios {
  check_game("ill_since_promising", 177, "book well 2 thu; rest; neighbors; call well")
}

test "a household that promised from its sickbed is well when its fever has run its course"
    with scenarios {
  check_game(
    "recovered",
    102,
    "home field; book well 3 sat garner brandt eklund fairley; home barn",
  )
}

test "a household that would have come says whom it told that it's staying home" with scenarios {
  check_game("held_to_a_plea", 1636, "ask well; call well; diary 1")
}

test "the player's own crew says that it's promised to them, and for what" with scenarios {
  check_game("own_crew", 1, "book well 2 wed; home field; ask field")
}

test "the diary keeps a refusal's words when the chore is long over" with scenarios {
  with_game(() => {
    (_, some(page)) = transcript("call well\n{"rest\n".repeat(9)}diary 1\n", seed: 1636)
        .cut_text("Week 1, spring of year 1")
      else panic("no page")
    expect page.count("We've told") == 1
    expect page.contains("through the fence. We've told the Brandts that we're staying home.")
  })
}

test "the best day spares a proud host before a milder one" with scenarios {
  check_game("least_offense", 2034, "home field; call field; call field")
}

test "hints allow for a job's bookings, and for the households that were named" with scenarios {
  check_game(
    "hints",
    1,
    "call well ashby; book well 2 wed; book well 3 wed; book well 4 wed; home well",
  )
}

test "three letters are enough for with and week" with scenarios {
  check_game("three_letters", 1, "call well wit brandt and corrigan; diary wee 1")
}

test "a tool is made once, lent for the chore that needs it, and brought back" with scenarios {
  check_game(
    "loans_and_tools",
    1,
    "lend spade eklund; lend ladder eklund; lend saw eklund; home barn; farm; home ladder; home ladder; rest; rest",
  )
}

test "days at the neighbors' parties teach a trade" with scenarios {
  check_game("lessons", 3, "help brandt; help eklund; help holt; farm")
}

test "each kind of mistake has its own answer" with scenarios {
  check_game(
    "mistakes",
    1,
    "dance; call barn sunday; call; call roof; call house; home well; ask field; diary; ?; quit; rest",
  )
}

test "the best day takes two households on Saturday before three on Monday" with scenarios {
  check_game(
    "fewest_households",
    6,
    "home barn; ask barn; call barn; call well mon fairley; help corrigan; neighbors; diary fairley",
  )
}

test "hay that isn't stacked is warned of, and spoils" with scenarios {
  check_game("spoiled_hay", 1, "rest; rest; rest; rest; rest; call hay; rest; rest; rest; rest")
}

test "being let down lasts through the eight weeks that follow" with scenarios {
  check_game(
    "letdown_fades",
    1,
    "book well 3 wed; rest; cancel well; rest; rest; rest; rest; rest; rest; rest; rest; neighbors; rest; neighbors",
  )
}

test "the board describes the earliest of the least short days, and a call the best"
    with scenarios {
  check_game(
    "short_every_day",
    16,
    "home field; call field; call well; call well; home well; call field; ask field",
  )
}

test "a whole game ends with the farm finished" with scenarios {
  lines = """
    home field; call field; call field; call wheat; call well
    help corrigan; lend spade brandt; call hay; lend saw fairley; call hay
    help dunmore; help eklund; call wheat; call wheat; home barn
    call barn; lend saw ashby; help brandt; help garner; call well
    home well; home house; help corrigan; help dunmore; call barn
    help garner; call house; home ladder; lend ladder eklund; call house
    help brandt; call barn; help corrigan; help eklund; lend saw dunmore
    lend spade garner; help eklund; lend ladder garner; help brandt; help dunmore
    help fairley; lend ladder dunmore; lend saw brandt; help ashby; help eklund
    help holt; call barn; lend saw holt; call house; home house
    """
  check_game("whole_game", 1, lines)
}
