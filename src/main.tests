// These tests run the real main on a simulated machine.
import server/scenarios { run_command }

// What the game prints for these lines, with its wrapping undone.
fn transcript(lines: Str, seed: Int = 1) -> Text {
  result = run_command("--seed {seed}", input: lines)
  expect result.exit_code == 0 and result.stderr == ""
  result.stdout.words().list().join(" ")
}

fn with_game(scene: fn()) { scenarios.run(main, autostart: false, scene) }

test "a week at home, and then a work party" with scenarios {
  with_game(() => {
    text = transcript("home\ncall field\n")
    expect text.contains("The brush is grubbed out.") and text.contains("The trees are down.")
    expect text.contains("Week 3, year 1: 3 weeks of spring left")
      and text.contains(" 4 of 100 hands")
  })
}

test "mistakes are explained, and the week stays" with scenarios {
  with_game(() => {
    text = transcript("dance\ncall\ncall hay\nhome well\ncall field\ncall well fairley\n")
    expect text.contains("That isn't a command.") and text.contains("Say it like this: call JOB")
    expect text.contains("Mow the meadow: only in summer.")
      and text.contains("You can't dig the well shaft alone.")
    expect text.contains("You need no party") and text.contains("so you hold off")
    expect not text.contains("Week 2")
  })
}

test "nothing is read after quit" with scenarios {
  with_game(() => {
    expect transcript("quit\nrest\n").ends_with("The village will remember you.")
  })
}

test "a seed that isn't a number is refused" with scenarios {
  with_game(() => { expect run_command("--seed soon").exit_code == 2 })
}

test "asking around shows each refusal's reason, and the diary keeps it" with scenarios {
  with_game(() => {
    before = transcript("ask well\ndiary\n")
    expect before.contains("Ashby - - - - - -")
      and before.contains(`Ashby "There's fever in the house."`)
    expect before.contains("The diary has nothing on that yet.")

    page = each("diary", "diary 1", "diary ashby", "diary all")
    (_, some(after)) = transcript("call well mon\n{page}\n").cut_text("Week 1, spring of year 1")
      else panic("no page")
    expect after.contains(`The Ashbys said no: "There's fever in the house."`)
  })
}

test "the list of neighbors adds up each household's goodwill" with scenarios {
  with_game(() => {
    expect transcript("help ashby\nneighbors\n").contains("Goodwill 3: fair +1, they owe you 2.")
  })
}

test "a refusal cites the week and the work that really happened" with scenarios {
  with_game(() => {
    expect transcript("rest\ncall well\nask well\n", seed: 5).contains(
      `Brandt "We came in week 2 to dig the well shaft. You've yet to do a thing for us." (Mon)`
    )
  })
}

test "a chore that the player has ended isn't on the next week's board" with scenarios {
  with_game(() => {
    move = each("lend saw ashby", "help ashby")
    (before, some(after)) =
      transcript("{move}\n", seed: 191).cut_text("== Week 2") else panic("the move takes the week")
    expect before.contains("The Ashbys: a broken fence.")
    expect not after.contains("The Ashbys: a broken fence.")
  })
}

test "an absence isn't shown under a party that the player was at" with scenarios {
  with_game(() => {
    text = transcript("call well\ncall well\ndiary fairley\n", seed: 172)
    (_, some(page)) = text.cut_text("Week 2, spring of year 1") else panic("no page")
    expect page.contains("Mon You called a party to line the well.")
    expect page.contains("Thu The Fairleys noticed that you stayed away")
  })
}
