// Draws the player's farm as it stands.
import ./farm { Farm }
import ./jobs { Job, Stage }

const height = 6

// How a job's plot looks, by its latest finished stage. The rows sit on the ground.
fn sketch(job: Job, latest: Stage?) -> List<Text> {
  match (job, latest) {
    (:house, some(:limewash)) => [
      `      ( )  `,
      `   ___||__ `,
      `  ////////\`,
      ` /////////_\`,
      ` | [] _ [] |`,
      ` |___|_|___|`,
    ]
    (:house, some(:roofing)) => [
      `   ___||__ `,
      `  ////////\`,
      ` /////////_\`,
      ` |#[]#_#[]#|`,
      ` |###|_|###|`,
    ]
    (:house, some(:rafters)) => [
      `   ___||__ `,
      `  / / / / \`,
      ` /_/_/_/_/_\`,
      ` |#[]#_#[]#|`,
      ` |###|_|###|`,
    ]
    (:house, some(:walls)) => [`      ||`, ` |#[]#_#[]#|`, ` |###|_|###|`]
    (:house, some(:cellar)) => [`  /\`, ` /__\ \____/`]
    (:house, _) => [`  /\`, ` /__\`]
    (:well, some(:windlass)) => [` _^_`, `|-o-|`, `[###]`]
    (:well, some(:lining)) => [`[###]`]
    (:well, some(:shaft)) => [`.\_/.`]
    (:barn, some(:thatch)) => [
      `   ________`,
      `  /////////\`,
      ` ///////////\`,
      ` |  |\ /|   |`,
      ` |__|/_\|___|`,
    ]
    (:barn, some(:raising)) => [
      `   ___Y____`,
      `  / / / / /\`,
      ` /_/_/_/_/__\`,
      ` |\ |   |  /|`,
      ` |_\|___|_/_|`,
    ]
    (:barn, some(:footings)) => [`    ======`, ` [_][_][_][_]`]
    (:barn, some(:hew)) => [`    ======`, `   ========`]
    (:barn, some(:pegs)) => [`     iiii`]
    (:hay, some(:stack)) => [`  .^.`, ` /:::\`, `(:::::)`]
    (:hay, some(:mow)) => [`~~ ~~ ~`]
    (:hay, _) => [`,",,",,`]
    (:wheat, some(:thresh)) => [` _&_  _&_`, `(___)(___)`]
    (:wheat, some(:reap)) => [`\|/ \|/ \|/`, `/|\ /|\ /|\`]
    (:wheat, some(:sow)) => [`v v v v v v`]
    (:field, some(:stumps)) => [`-.-.-.-.-.-`]
    (:field, some(:fell)) => [` n   n   n`]
    (:field, some(:brush)) => [`(@) (@) (@)`, `(@) (@) (@)`, ` |   |   |`]
    (:field, _) => [`(@) (@) (@)`, `(@) (@) (@)`, `%|%%%|%%%|%`]
    else => []
  }
}

pub fn draw(farm: Farm) -> Text {
  land = if farm.done.has(:sow) { Job.wheat } else { Job.field }
  plots = [(Job.house, 15), (Job.well, 8), (Job.barn, 16), (Job.hay, 10), (land, 11)]
  var rows: List<Text> = List.filled(height, "  ")
  for (job, width) in plots {
    lines = sketch(job, job.stages().last_where(stage => farm.done.has(stage)))
    for at, edit row in rows {
      row += (lines.get(at - (height - lines.size)) else "").pad_end(width)
    }
  }

  rows.filter(row => not row.is_blank()).map(row => "{row.trim_end()}\n").join("")
    + " {"\"".repeat(62)}\n"
}

expect draw(Farm.new(:newcomer)).lines().size == 4
