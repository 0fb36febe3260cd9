// Finds as many independent chains as a claim's accounts allow.
//
// Taking chains one at a time can undercount, since an early one may use a person whom a later one
// can't do without. So this is a maximum flow, in which each person can carry one unit.
import graph
import ./evidence {
  Account, are_independent, Chain, Evidence, has_retracted, is_firsthand, PersonId, Roster,
  SourceId,
}

pub fn independent_chains(evidence: Evidence, roster: Roster) -> List<Chain> {
  claim are_independent(evidence, roster, result)

  // Nobody is counted twice, and nobody is counted after retracting.
  claim every i in 0..result.size {
    every j in 0..i {
      every source in result[i] { not result[j].has(source) }
    }
  }

  claim every chain in result {
    every source in chain {
      not roster.retracted.has(roster.person(source)) and not evidence.retracted_by.has(source)
    }
  }

  chains = Grapevine(evidence, roster).most_chains()
  if not are_independent(evidence, roster, chains) { panic("the chains aren't independent") }
  chains
}

// Every chain runs from the first of these nodes to the second.
const station = 0
const event = 1

// Following a link adds its `source`, if it has one, to the chain.
data Link { from: Int, to: Int, source: SourceId? = none }

// Each person has an entrance node and, after it, an exit node. The one link between the two is
// what keeps them from being in a second chain.
type Grapevine { entrances: Map<PersonId, Int> = Map(), links: List<Link> = [] }

fn Grapevine.new(evidence: Evidence, roster: Roster) -> Grapevine {
  standing =
    evidence.accounts.filter(account => not has_retracted(evidence, roster, account.source))
  var grapevine = Grapevine {}
  for account in standing { grapevine.add_person(roster.person(account.source)) }
  for account in standing { grapevine.add_account(account, evidence, roster) }
  grapevine
}

fn Grapevine.node_count(self) -> Int { 2 + 2 * @entrances.size }

fn Grapevine.add_person(edit self, person: PersonId) {
  if @entrances.has(person) { return }
  entrance = @node_count()
  @entrances[person] = entrance
  @links.push(Link { from: entrance, to: entrance + 1 })
}

fn Grapevine.add_account(edit self, account: Account, evidence: Evidence, roster: Roster) {
  entrance = @entrances[roster.person(account.source)]
  exit = entrance + 1
  if account.is_interviewed {
    @links.push(Link { from: station, to: entrance, source: account.source })
  }

  match account.knowledge {
    :firsthand => if is_firsthand(evidence, roster, account.source) {
      @links.push(Link { from: exit, to: event })
    }
    :heard_from(informants) => for informant in informants {
      // An informant who has no standing account of their own is a dead end.
      to = @entrances.get(roster.person(informant)) else continue
      @links.push(Link { from: exit, to, source: informant })
    }
  }
}

fn Grapevine.most_chains(self) -> List<Chain> {
  network = graph.Network.from_edges(@node_count(), @links.map(link => (link.from, link.to)))
    else panic("links only join nodes that were added")
  flow = network.max_flow(station, event, List.filled(@links.size, u32(1)))

  var first_links = List<Link>(), onward = Map<Int, Link>()
  for at, link in @links {
    if flow.edge_flows[at] == 0 { continue }
    if link.from == station { first_links.push(link) } else { onward[link.from] = link }
  }

  first_links.map(first => follow(first, onward))
}

fn follow(first: Link, onward: Map<Int, Link>) -> Chain {
  var chain = List<SourceId>(), link = first
  while link.to != event {
    if link.source is some(source) { chain.push(source) }
    link = onward[link.to]
  }

  chain
}
