import ./notation { drawn, rated }
import ./odds { Odds }
import ./samples { tangled_chain }
import ./spacing { squeezed_lines }

test "the table of failures" {
  drawing = rated("A (B | C) D", [("A", 0.001), ("B", 0.1), ("C", 0.2)])
  expect failures_table(report.findings(drawing.chain, drawing.parts)).lines() == [
    "What would end the service: 2 single failures, 1 pair",
    "",
    "#  Kind    Odds               Failure",
    "1  single  ?     no estimate  D",
    "2  pair    2%    1 in 50      B + C",
    "3  single  0.1%  1 in 1,000   A",
  ]
}

test "an empty drawing is printed with no total, and no parts" {
  expect text(Design {}).lines()
    == ["What would end the service: 0 single failures, 0 pairs", "", "#  Kind  Odds    Failure"]
}

test "spares that are in no row are in the total, and first among the parts" {
  var spares = Design { chain: drawn("Amp (Z | Y | X)") }
  spares.estimate(["Amp"], Odds(0.01))
  spares.estimate(["X", "Y", "Z"], Odds(0.3))
  expect text(spares).lines() == [
    "Odds of losing the service: 3.67% (1 in 27.2)",
    "What would end the service: 1 single failure, 0 pairs",
    "",
    "#  Kind    Odds            Failure",
    "1  single  1%    1 in 100  Amp",
    "",
    "Share  Odds  If it fails  Part",
    "72.8%  30%   9.91%        X",
    "72.8%  30%   9.91%        Y",
    "72.8%  30%   9.91%        Z",
    "26.5%  1%    100%         Amp",
  ]
}

test "shares that only read the same go in the order of the list of parts" {
  var close = Design { chain: drawn("B a") }
  close.estimate(["a"], Odds(0.02))
  close.estimate(["B"], Odds(0.020001))
  expect text(close).lines().last_items(2)
    == ["49.5%  2%    100%         a", "49.5%  2%    100%         B"]
}

test "so does every part while an estimate is missing" {
  var relay = design.example()
  relay.estimate(["Spare amp"], none)
  rows = squeezed_lines(text(relay)).last_items(13)
  expect rows[..2] == ["? 8% 3.54% to 100% Amp", "? 0.1% 100% Antenna"]
  expect rows[12] == "? ? 11.3% Spare amp"
}

test "a design that's too tangled is printed with its failures, and no figures" {
  var tangle = Design { chain: tangled_chain() + drawn("Amp") }
  tangle.estimate(["Amp"], Odds(0.01))
  printed = text(tangle)
  expect printed.starts_with("Odds of losing the service: too tangled to work out\n")
  expect printed.contains(failures_table(report.findings(tangle.chain, tangle.parts)))
  expect printed.contains("Part\n?      1%    ?            Amp\n?      ?     ?            P0\n")
}
