// Tests of the rule that the computer traders favor a poor stall.
import server/scenarios { run_command }
import ./fair { last_day }
import ./helpers { buy_offer, fair_with, pass_until }
import ./main { with_game }
import ./market { Ware }
import ./rivals { Skill, choose_offer }
import ./transcript { farewell, following, replies }

// Mab is poor. Pip's 11 would get one coin back from her, and three from Osric, which he'd prefer.
fn beside_poor_mab(lots: [(Ware, Size)]) -> Fair {
  fair_with([[:eleven], [:two, :seven], [:two, :two, :three, :eleven], []], :wren, lots)
}

test "all else being equal, a trader shops with someone who's poor" (skill: Skill) {
  lots: List<(Ware, Size)> = [(:figs, 5), (:ink, 5)]
  poor_mab = fair_with([[:five], [], [:eleven, :eleven], []], :wren, lots)
  poor_osric = fair_with([[:five], [:eleven, :eleven], [], []], :wren, lots)
  expect choose_offer(poor_mab, skill) == buy_offer(:figs, [:five])
  expect choose_offer(poor_osric, skill) == buy_offer(:ink, [:five])
}

test "a trader buys from a poor rival, though it would get better change elsewhere" (skill: Skill) {
  expect choose_offer(beside_poor_mab([(:eggs, 4), (:nails, 4)]), skill)
    == buy_offer(:eggs, [:eleven])
}

test "a poor rival's ware may be passed over if it scores less or costs more" {
  expect choose_offer(beside_poor_mab([(:eggs, 4), (:ink, 4)]), :easy) == buy_offer(:ink, [:eleven])
  expect choose_offer(beside_poor_mab([(:eggs, 9), (:nails, 4)]), :easy)
    == buy_offer(:nails, [:eleven])
}

test "on the last day, a rival is only poor until they've had their turn" (skill: Skill) {
  lots: List<(Ware, Size)> = [(:candles, 7), (:figs, 7), (:ink, 7)]
  var fair = fair_with([[:five, :seven], [:two, :seven], [:five, :seven], []], :wren, lots)
  pass_until(edit fair, last_day, :pip)  // Mab and Osric are still to play, in that order.
  expect choose_offer(fair, skill) == buy_offer(:figs, [:seven])
  pass_until(edit fair, last_day, :osric)
  expect choose_offer(fair, skill) == buy_offer(:candles, [:seven])
}

test "on the last turn, a trader takes the better ware, however poor a rival is" (skill: Skill) {
  lots: List<(Ware, Size)> = [(:figs, 8), (:lantern, 8)]
  var fair = fair_with([[:eleven, :eleven], [], [:three, :five], []], :wren, lots)
  pass_until(edit fair, last_day, :osric)
  expect choose_offer(fair, skill) == buy_offer(:lantern, [:three, :five])
}

test "a purse worth 9 is poor, and its stall is favored over a dearer one" with scenarios {
  with_game(() => {
    expect replies("buy mask 7 7\n", seed: 329)[1]
      == "Mab buys Pip's lantern (+4) for 8: pays 5 5 and gets 2 back."
  })
}

test "a purse worth 10 isn't poor" with scenarios {
  with_game(() => {
    expect replies("buy mask 11\n", seed: 175)[1]
      == "Mab buys Osric's kettle (+4) for 8: pays 3 5 exactly."
  })
}

test "a penniless player gets custom, and is asked for a move again" with scenarios {
  with_game(() => {
    // The input ends at Pip's next prompt, so the fair is left there.
    lines = replies("buy kettle 2 5 7 7\nbuy ribbon 11\n", seed: 1548)
    rest = following("Wren buys Pip's lantern (+4) for 11: pays 11 exactly.", lines)
    expect rest[0].starts_with("Night 5:") and not rest.any(line => line.starts_with("Night 6:"))
    expect rest.any(line => line.starts_with("> Pip (you)")) and rest.last() == farewell
  })
}

test "the traders favor a poor stall in a watched fair too" with scenarios {
  with_game(() => {
    lines = run_command("--seed 100 --watch").stdout.lines().map(line => "{line}")
    day = following("=== Day 4 of 12. The coin returns on night 6. ===", lines)
    pips = day.find_where(line => line.starts_with("Pip buys")) else panic("Pip bought nothing")
    expect day[pips + 1] == "Mab buys Pip's candles (+3) for 7: pays 7 exactly."
  })
}
