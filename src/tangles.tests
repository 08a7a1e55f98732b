// Problems that needn't have a figure. Each lays a few motifs over the same few points, so that one
// rule sets off another far more often than facts about a real figure make it.
import random { Rng }

// Picks a motif, and returns its lines with each of the blank letters replaced by its name. A
// blank that has no name is left out.
fn any_motif(edit rng: Rng, choices: [Text], blanks: Str, names: [Text]) -> List<Text> {
  var motif = copy choices[rng.below(choices.size)]
  for at, blank in blanks.char_list() { motif = motif.replace("{blank}", names.get(at) else "") }
  motif.split(';').map(line => "{line.trim()}")
}

const motifs: List<Text> = [
  "triangle PQR",
  "triangle PQR; PQR = PRQ",
  "PQR = PRQ = 70",
  "PQR = 50",
  "PQR = 0",
  "PQR = 180",
  "PQR + QRS = 180",
  "PQR + QRS = 360",
  "PQR = QRS",
  "PQ = PR",
  "PQ = PR; triangle PQR",
  "PQ = RS",
  "line P Q R",
  "line P Q R S",
  "line P Q R; line Q R S",
  "PQ || RS",
  "PQ || QR",
  "PQ || PR",
  "rays P: Q R S",
  "around P: Q R S T U V",
  "around P: Q R S T U V; QPS = 180",
  "triangle PQR PQS PRS",
  "PQ = QR = RS = SP",
  "PQR = QRS = RSP = SPQ",
  "find PQR",
]

// Returns the problem's lines. If there are fewer than seven points, an `around` has fewer rays.
pub fn tangle(edit rng: Rng) -> List<Text> {
  point_count = [4, 4, 5, 5, 6, 7][rng.below(6)]
  var points: List<Text> = ["A", "B", "C", "D", "E", "F", "G"], lines = List<Text>()
  points.truncate(point_count)
  for _ in 0..2 + rng.below(4) {
    rng.shuffle(edit points)
    lines += any_motif(edit rng, motifs, "PQRSTUV", points)
  }

  lines
}

// A tangle with a circle laid over it, and perhaps tangents and an order of rays.
pub fn round_tangle(edit rng: Rng) -> List<Text> {
  var lines = tangle(edit rng), points: List<Text> = ["A", "B", "C", "D", "E", "F"]
  lines.truncate(rng.below(4))
  rng.shuffle(edit points)
  count = 2 + rng.below(3)
  (on_circle, center) = (points[..count], points[count])
  has_center = count < 3 or rng.below(3) > 0
  lines.push("circle {if has_center { "{center}: " } else { "" }}{on_circle.join(" ")}")

  for _ in 0..rng.below(3) {
    lines.push("tangent {rng.sample(points[count + 1..], 1)[0]}{points[rng.below(2)]}")
  }

  for vertex in [center, points[0]] {
    ends = rng.sample(points.filter(point => point != vertex), 3 + rng.below(3)).join(" ")
    if rng.below(2) == 0 {
      lines.push("{["rays", "around"][rng.below(2)]} {vertex}: {ends}")
    }
  }

  lines
}

// P and Q are on the circle, which has A too. T, U and V are off it.
const tangent_motifs: List<Text> = [
  "tangent UA",
  "tangent TP",
  "tangent TP TQ",
  "tangent UP UQ",
  "tangent UP VQ",
  "line T A U",
  "line A T U",
  "line T U V",
  "line P T Q",
  "line T P Q",
  "line A U P",
  "line T U P",
  "TAU = 0",
  "TAU = 50",
  "ATU = 50",
  "TAU = PAQ",
  "triangle TAU",
  "PTQ = 180",
  "PAT = 30",
  "PAT + TAQ = PAQ",
  "PAT = TAQ = 40; PAQ = 80",
  "PAU + UAT = 70",
  "rays A: P T Q",
  "rays A: U T Q",
  "rays A: T P Q",
  "rays A: T P U",
  "around A: P T Q U",
  "around A: P U T Q V",
  "around A: T P U Q V",
]

// A circle and a tangent at A, with motifs that often make the tangents impossible.
pub fn tangent_tangle(edit rng: Rng) -> List<Text> {
  circle = ["circle A B C", "circle O: A B C", "circle A B C D"][rng.below(3)]
  var lines: List<Text> = [circle, "tangent EA"]
  for _ in 0..1 + rng.below(3) {
    off_circle: List<Text> = if rng.below(3) > 0 { ["E", "F", "G"] } else { ["F", "E", "G"] }
    points = rng.sample(["B", "C"], 2).map(point => "{point}") + off_circle
    lines += any_motif(edit rng, tangent_motifs, "PQTUV", points)
  }

  lines
}

const sums_round_a_point: List<Text> = [
  "P = 30",
  "P = 30",
  "P = 90",
  "P = 20.5",
  "P = 180/7",
  "P = Q",
  "P = 2 Q",
  "P = Q + 10",
  "P + Q = 90",
]

// Rays round a point and a few equations, which have to be combined to find the shorter way round.
pub fn ray_tangle(edit rng: Rng) -> List<Text> {
  ends = ["A", "B", "C", "D", "E", "F"][..4 + rng.below(3)].map(end => "{end}")
  var lines: List<Text> = ["around O: {ends.join(" ")}"]
  for _ in 0..2 + rng.below(3) {
    angles = List.filled_by(2, _ => rng.sample(ends, 2).join("O"))
    lines += any_motif(edit rng, sums_round_a_point, "PQ", angles)
  }

  for at, b in ends {
    for a in ends[..at] { lines.push("find {a}O{b}") }
  }

  lines
}
