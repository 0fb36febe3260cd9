import ./samples { heard, retracted, saw, unreached }

test "the check of independence accepts separate chains, and refuses each kind of bad one" {
  accounts = [heard(1, [3]), heard(2, [3]), unreached(saw(3)), saw(4), retracted(saw(5))]
  expect are_independent(accounts, Roster {}, [[1, 3], [4]])

  expect not are_independent(accounts, Roster {}, [[1, 3], [2, 3]])  // They share a witness.
  expect not are_independent(accounts, Roster {}, [[1]])             // It stops short of a witness.
  expect not are_independent(accounts, Roster {}, [[3]])             // Nobody interviewed 3.
  expect not are_independent(accounts, Roster {}, [[1, 4]])          // 4 didn't tell 1.
  expect not are_independent(accounts, Roster {}, [[5]])
  expect not are_independent(accounts, Roster {}, [[]])

  one_person = Roster { people: Map.of_pairs([(4, PersonId(1))]) }
  expect not are_independent(accounts, one_person, [[1, 3], [4]])
  expect not are_independent(accounts, Roster { retracted: Set.of([PersonId(4)]) }, [[4]])
}
