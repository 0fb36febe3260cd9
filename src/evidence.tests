import ./samples { heard, saw, unreached }

test "the check of independence accepts separate chains, and refuses each kind of bad one" {
  accounts = [heard(1, [3]), heard(2, [3]), unreached(saw(3)), saw(4), saw(5)]
  evidence = Evidence { accounts, retracted_by: [5] }
  expect are_independent(evidence, Roster {}, [[1, 3], [4]])

  expect not are_independent(evidence, Roster {}, [[1, 3], [2, 3]])  // They share a witness.
  expect not are_independent(evidence, Roster {}, [[1]])             // It stops short of a witness.
  expect not are_independent(evidence, Roster {}, [[3]])             // Nobody interviewed 3.
  expect not are_independent(evidence, Roster {}, [[1, 4]])          // 4 didn't tell 1.
  expect not are_independent(evidence, Roster {}, [[5]])
  expect not are_independent(evidence, Roster {}, [[]])

  one_person = Roster { people: Map.of_pairs([(4, PersonId(1))]) }
  expect not are_independent(evidence, one_person, [[1, 3], [4]])
  expect not are_independent(evidence, Roster { retracted: Set.of([PersonId(4)]) }, [[4]])
}
