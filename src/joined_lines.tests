// Joins the lines of generated problems with semicolons, and compares what's said about the two.
import random { Rng }
import ./asking { mistakes_in, reply }
import ./parse { Mistake }
import ./problem { Place }
import ./real_figures { RealFigure }
import ./round_figures { any_round_problem }
import ./tangles { tangle }

const separators: List<Text> = [";", "; ", ";\t", "; ;;", ";\n", "\n;", "# ; ABC = 999\n"]

// `starts` has each old line's new number, and how many characters now come before it.
data Joined { text: Text, starts: List<(Int, Int)> }

fn join(edit rng: Rng, lines: [Text], choices: [Text] = separators) -> Joined {
  var text = "", starts = List<(Int, Int)>()
  for line in lines {
    so_far = text.split('\n').list()
    starts.push((so_far.size, so_far[so_far.size - 1].char_count()))
    text += line + choices[rng.below(choices.size)]
  }

  Joined { text, starts }
}

fn Joined.new_number(self, old_number: Str) -> Int {
  @starts[(old_number.to_int() else panic("that isn't a line number")) - 1].0
}

// Takes a line of the reply to the old problem.
fn Joined.renumbered(self, printed: Str) -> Text {
  if printed.cut_text("given on line ") is (step, some(number)) {
    return "{step}given on line {@new_number(number)}"
  }

  if printed.strip_prefix("  line ") is some(rest) and rest.cut(':') is (number, some(fact)) {
    return "  line {@new_number(number)}:{fact}"
  }

  printed
}

// A problem of any kind, which says one thing twice. With tangles over it, it often has conflicts.
fn any_problem(edit rng: Rng) -> List<Text> {
  figure = RealFigure(edit rng)
  var lines = match rng.below(3) {
    0 => tangle(edit rng)
    1 => any_round_problem(edit rng)
    else => figure.facts(edit rng, 8)
  }

  for _ in 0..rng.below(3) { lines += tangle(edit rng) }
  lines += figure.questions(edit rng, 3)
  lines.push(copy lines[rng.below(lines.size)])
  rng.shuffle(edit lines)
  lines.map(line => line + " ".repeat(rng.below(2)))
}

test "joining lines changes nothing in a reply but its line numbers" (seed: u32) {
  var rng = random.new(seed)
  lines = any_problem(edit rng)
  expect_same_reply(lines, join(edit rng, lines))
}

test "putting a whole problem on one line changes nothing in a reply but its line numbers" (
  seed: u32,
) {
  var rng = random.new(seed)
  lines = any_problem(edit rng)
  expect_same_reply(lines, join(edit rng, lines, [";"]))
}

fn expect_same_reply(lines: [Text], joined: Joined) {
  apart = reply(lines.join("\n")) catch _ { "refused" }
  together = reply(joined.text) catch _ { "refused" }
  expect together == apart.split('\n').map(printed => joined.renumbered(printed)).join("\n")
}

test "joining lines changes nothing in their mistakes but the places" (seed: u32) {
  var rng = random.new(seed)
  var lines = any_problem(edit rng)
  typos: List<Text> = ["", " ", ",", ":", "=", "∠", "°", "A", "x", "2"]
  for edit line in lines {
    var keys = line.char_list().map(key => "{key}")
    if rng.below(2) == 0 { keys[rng.below(keys.size)] = typos[rng.below(typos.size)] }
    line = keys.join("")
  }

  joined = join(edit rng, lines)
  expect mistakes_in(joined.text) == mistakes_in(lines.join("\n")).map(mistake => {
    (line_number, before) = joined.starts[mistake.place.line_number - 1]
    Mistake { ..mistake, place: Place { line_number, column: before + mistake.place.column } }
  })
}
