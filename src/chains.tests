import random
import ./samples { heard, saw, unreached }

fn count(accounts: [Account], retracted_by: [SourceId] = [], roster: Roster = Roster {}) -> Int {
  independent_chains(Evidence { accounts, retracted_by }, roster).size
}

test "three people repeating one rumor are one chain" {
  expect count([heard(1, [4]), heard(2, [4]), heard(3, [2]), unreached(saw(4))]) == 1
}

test "two witnesses behind one go-between are one chain, until one is interviewed" {
  expect count([heard(1, [2, 3]), unreached(saw(2)), unreached(saw(3))]) == 1
  expect count([heard(1, [2, 3]), saw(2), unreached(saw(3))]) == 2
}

test "a rumor that goes in a circle or trails off is no chain" {
  expect count([]) == 0
  expect count([heard(1, [2]), heard(2, [1])]) == 0
  expect count([heard(1, [2]), unreached(saw(3))]) == 0
}

test "a first chain gives way where that makes room for a second" {
  accounts = [heard(1, [3, 4]), heard(2, [3]), unreached(saw(3)), unreached(saw(4))]
  expect independent_chains(Evidence { accounts }, Roster {}) == [[1, 4], [2, 3]]
}

test "a retraction breaks a chain in its middle" {
  expect count([heard(1, [2]), heard(2, [3]), unreached(saw(3))], retracted_by: [2]) == 0
}

test "one person under two numbers counts once, and retracts under both" {
  roster = Roster { people: Map.of_pairs([(2, PersonId(1))]) }
  expect count([saw(1), saw(2)], roster: roster) == 1
  expect count([saw(1), saw(2)], retracted_by: [2], roster: roster) == 0
}

// The slow model lists the people on every path back to a witness, and tries every choice of paths.
pub data Model {
  evidence: Evidence = Evidence {},
  people: List<Int> = [],
  recanters: List<Int> = [],
}

pub fn Model.roster(self) -> Roster {
  var roster = Roster { retracted: Set.of(@recanters.map(person => PersonId(person))) }
  for source, person in @people { roster.people[source] = PersonId(person) }
  roster
}

pub fn Model.paths_from(self, source: Int, so_far: List<Int>) -> List<List<Int>> {
  person = @people[source]
  own = @evidence.accounts.filter(account => @people[account.source] == person)
  took_it_back = @evidence.retracted_by.any(other => @people[other] == person)
  if so_far.has(person) or @recanters.has(person) or took_it_back { return [] }

  path = so_far + [person]
  informants = own.flat_map(account => account.knowledge.informants())
  var paths = List<List<Int>>()
  for account in own {
    match account.knowledge {
      :firsthand => if informants.all(teller => @people[teller] == person) { paths.push(path) }
      :heard_from(tellers) => for teller in tellers { paths.append(@paths_from(teller, path)) }
    }
  }

  paths
}

fn most_separate(paths: [List<Int>]) -> Int {
  var best = 0
  for at, path in paths {
    apart = paths[at + 1..].filter(other => not other.any(person => path.has(person)))
    best = max(best, 1 + most_separate(apart))
  }

  best
}

pub fn random_model(edit rng: random.Rng) -> Model {
  source_count = 9
  var model = Model {}
  for source in 0..source_count {
    model.people.push(if rng.below(8) == 0 { rng.below(source_count) } else { source })
    if rng.below(20) == 0 { model.recanters.push(source) }
    if rng.below(20) == 0 { model.evidence.retracted_by.push(source) }
    if rng.below(10) == 0 { continue }

    tellers = List.filled_by(1 + rng.below(3), _ => Int(rng.below(source_count)))
    model.evidence.accounts.push(Account {
      source,
      is_interviewed: rng.below(2) == 0,
      knowledge: if rng.below(3) == 0 { :firsthand } else { :heard_from(tellers) },
    })
  }

  model
}

test "finds as many chains as trying every choice does" (seed: u64) {
  var rng = random.new(seed)
  for _ in 0..50 {
    model = random_model(edit rng)
    interviewed = model.evidence.accounts.filter(account => account.is_interviewed)
    paths = interviewed.flat_map(account => model.paths_from(account.source, []))
    expect independent_chains(model.evidence, model.roster()).size == most_separate(paths)
  }
}
