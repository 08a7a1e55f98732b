import random
import ./parse { parse }
import ./real_figures { RealFigure }
import ./round_figures { RoundFigure, any_round_problem }
import ./tangles { tangent_tangle, tangle }

// Each step of the only argument, with the positions that it cites.
fn outline(text: Str) -> List<Text> {
  steps = match solve(parse(text)) {
    :answers(answers) => answers[0].argument?.steps else []
    :contradiction(conflicts) => conflicts[0].argument.steps
  }

  steps.map(step => "{step.statement} {step.cites}")
}

test "an answer is reached one substitution at a time, without the facts that it doesn't need" {
  expect outline("ABC + DEF = 90\nXYZ = 5\nDEF = 2 GHI\nGHI = 20\nfind ABC") == [
    "∠ABC + ∠DEF = 90° []",
    "∠DEF = 2∠GHI []",
    "∠GHI = 20° []",
    "∠DEF = 40° [2, 1]",
    "∠ABC = 50° [3, 0]",
  ]
}

test "a given angle needs no other step" {
  expect outline("2 ABC = 80\nfind CBA") == ["∠ABC = 40° []"]
}

test "an angle that isn't forced has no argument" {
  expect outline("ABC + DEF = 90\nfind ABC").is_empty()
}

test "a contradiction ends with two equations that disagree" {
  expect outline("ABC = DEF\nABC = 10\nDEF = 20\nfind XYZ").last_items(2)
    == ["∠DEF = 10° [1, 0]", "This is impossible [3, 2]"]
}

// Facts and questions about one figure, and `false_count` facts about a slightly different one.
fn generated_lines(edit rng: random.Rng, figure: RealFigure, false_count: Int) -> List<Text> {
  var lines = figure.facts(edit rng, 3 + rng.below(10))
  other = figure.disturbed(edit rng)
  lines += other.facts(edit rng, false_count)
  lines + figure.questions(edit rng, 6)
}

// The equation that each answer ends with, or none for a contradiction.
fn conclusions(lines: [Text]) -> Set<Text>? {
  :answers(answers) = solve(parse(lines.join("\n"))) else return none
  arguments = answers.filter_map(answer => answer.argument?.steps)
  Set.of(arguments.map(steps => "{steps[steps.size - 1].statement}"))
}

test "facts about a real figure never clash, and every step that's shown is true of it" (
  seed: u32,
) {
  var rng = random.new(seed)
  figure = RealFigure(edit rng)
  expect_true_steps(figure, generated_lines(edit rng, figure, 0))
}

test "facts about a real circle never clash, and every step that's shown is true of it" (
  seed: u32,
) {
  var rng = random.new(seed)
  figure = RoundFigure(edit rng)
  var lines = figure.problem(edit rng, is_true: true)
  lines += figure.real.questions(edit rng, 12)
  expect_true_steps(figure.real, lines)
}

fn expect_true_steps(figure: RealFigure, lines: [Text]) {
  outcome = solve(parse(lines.join("\n")))
  :answers(answers) = outcome else panic("true facts were called contradictory")
  for answer in answers {
    for step in answer.argument?.steps else [] { expect figure.satisfies(step.statement) }
  }
}

test "the order of the facts changes no answer" (seed: u32) {
  var rng = random.new(seed)
  figure = RealFigure(edit rng)
  var lines = generated_lines(edit rng, figure, 2)
  before = conclusions(lines)
  rng.shuffle(edit lines)
  expect conclusions(lines) == before
}

test "each conflict needs all its facts, and the facts outside every conflict agree" (seed: u32) {
  var rng = random.new(seed)
  figure = RealFigure(edit rng)
  lines = if each(false, true) { tangle(edit rng) } else { generated_lines(edit rng, figure, 5) }
  expect_least_conflicts(lines)
}

test "each conflict about a circle needs all its facts, and the other facts agree" (seed: u32) {
  var rng = random.new(seed)
  expect_least_conflicts(any_round_problem(edit rng))
}

test "each conflict about tangents needs all its facts, and the other facts agree" (seed: u32) {
  var rng = random.new(seed)
  expect_least_conflicts(tangent_tangle(edit rng))
}

fn expect_least_conflicts(lines: [Text]) {
  problem = parse(lines.join("\n"))
  drawing = Drawing(problem)
  :contradiction(conflicts) = solve(problem) else return

  for conflict in conflicts {
    expect conflict.argument.steps.last()?.statement == :impossible
    for fact in conflict.facts() {
      expect conflict.argument.steps.any(step => step.reason == :given(fact.place))
      expect Chase(conflict.facts().filter(other => other != fact), drawing).contradiction() is none
    }
  }

  rest = problem.facts.filter(fact => not conflicts.any(conflict => conflict.facts().has(fact)))
  expect Chase(rest, drawing).contradiction() is none
}

// None of these mentions AB, though its triangles make many of them clash. Every three are tried.
const facts_beside_ab: List<Text> = [
  "CA = CB",
  "DA = DB",
  "CA = DA",
  "line C A D",
  "line A C D",
  "line C B D",
  "ACB = 60",
  "ADB = 100",
  "ACB = ADB",
  "CAD = CBD",
]

test "a contradiction is reported however its segments came to be drawn" {
  for k in 0..facts_beside_ab.size {
    for j in 0..k {
      for i in 0..j {
        lines = [i, j, k].map(at => facts_beside_ab[at])
        if conclusions(lines + ["find ABZ"]) is not none { continue }
        for drawn_by in ["AZB = 180", "AZB = 0", "AZ || XY || ZB", "ZA || XY || ZB"] {
          expect conclusions(lines + [drawn_by]) is none
        }
      }
    }
  }
}

test "a mistyped problem is refused or solved, and never crashes" (position: u16, typo: u8) {
  var text = copy "triangle ABC\nline A D C\nrays B: A D C\naround D: A B C E\nAB || ED\nAB = AC\nBAC = 2 ABD - 7.5\nfind BDC".bytes
  keys = "ABCDE019 =+-*/.,:|#;'\n"
  text[Int(position) % text.size] = keys[Int(typo) % keys.size]
  _ = solve(parse(text.utf8_lossy()) catch _ { return })
}
