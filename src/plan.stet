// A set of station instructions, as an engineer drafts it.
import json { Json }
import server/store
import ./names { Name, Station }

pub type Instruction = Text
  where not it.is_blank() and it.size <= 4_000, "must have 1 to 4,000 bytes, and not be blank"

pub type Prerequisites = List<Name> where it.size <= 20
pub type CatchUpStations = List<Station> where it.size <= 10
pub type Required = List<Name> where it.size <= 10

// A piece of work. It's the same work in every version that has its `id`.
pub data Operation {
  id: Name,
  station: Station,
  instruction: Instruction,
  after: Prerequisites = [],          // the operations that a unit has to have had first
  catch_up_at: CatchUpStations = [],  // later stations that can do it for a unit that missed it
}

pub Operation is Json

// `operations` is by id, in the order that a new unit has them. `required` names those that
// units already on the line have to have in this wording.
pub type Plan {
  pub readonly stations: Station,
  pub readonly operations: Map<Text, Operation>,
  pub readonly required: Required = [],
}
  // `route` goes through the list once for each station, and would otherwise miss some ways.
  claim lists_prerequisites_first(@operations)
  claim every id in @required { @operations.has(id) }

pub Plan is store.Row, Equal

pub spec fn lists_prerequisites_first(operations: Map<Text, Operation>) -> Bool {
  listed = operations.entry_list()
  every i in 0..listed.size {
    every id in listed[i].value.after {
      any j in 0..i { listed[j].key == id }
    }
  }
}

// The operation has this one in its own `after`.
spec fn Plan.lists(self, id: Text, needed: Text) -> Bool {
  @operations.get(id) is some(operation) and any other in operation.after { other == needed }
}

// A spec's list can be any length, so a chain can always take another link.
spec data Chain { ids: List<Text> }

// The chain leads from `first` to `last`, and each id is a prerequisite of the one before it.
spec fn Plan.links(self, chain: Chain, first: Text, last: Text) -> Bool {
  ids = chain.ids
  ids.size >= 2
    and ids[0] == first
    and ids[ids.size - 1] == last
    and every i in 1..ids.size { @lists(ids[i - 1], ids[i]) }
}

// `needed` is one of the operation's prerequisites, or one of theirs, however far back.
pub spec fn Plan.depends_on(self, id: Text, needed: Text) -> Bool {
  any chain: Chain { @links(chain, id, needed) }
}

// An operation depends on what it lists, and on what those depend on.
pub proof fn Plan.follow_one_link(self, id: Text, needed: Text) {
  claim @depends_on(id, needed) == any next: Text {
    @lists(id, next) and (next == needed or @depends_on(next, needed))
  }

  prove if @lists(id, needed) { @links(Chain { ids: [id, needed] }, id, needed) }
  prove every next: Text, chain: Chain {
    if @lists(id, next) and @links(chain, next, needed) { @depends_on(id, needed) }
  } by {
    prove @links(Chain { ids: [id] + chain.ids }, id, needed)
  }

  prove every chain: Chain {
    if @links(chain, id, needed) {
      @lists(id, chain.ids[1]) and (chain.ids[1] == needed or @depends_on(chain.ids[1], needed))
    }
  } by {
    prove chain.ids.size == 2 or @links(Chain { ids: chain.ids[1..] }, chain.ids[1], needed)
  }
}

// The operations that depend on any of these.
pub fn Plan.dependents_of(self, ids: Set<Text>) -> Set<Text> {
  claim every id: Text {
    result.has(id) == any needed in ids { @depends_on(id, needed) }
  }

  // Prerequisites are listed first, so one pass finds them all.
  var found = Set<Text>()
  for id, operation in @operations {
    invariant every other: Text {
      found.has(other)
        == (not _rest.has(other) and any needed in ids { @depends_on(other, needed) })
    }

    prove every needed in operation.after { not _rest.has(needed) and needed != id }
    prove every needed: Text {
      @depends_on(id, needed)
        == any next in operation.after { next == needed or @depends_on(next, needed) }
    } by {
      @follow_one_link(id, needed)
    }

    if operation.after.any(needed => ids.has(needed) or found.has(needed)) { found.add(id) }
  }

  found
}

pub table Flaw         | list: Literal | words: Literal {
  duplicate_id         | "operations"  | "has the id of an earlier operation"
  unknown_station      | "operations"  | "names a station that the line doesn't have"
  out_of_station_order | "operations"  | "is listed after an operation at a later station"
  unmet_prerequisite   | "operations"  | "has a prerequisite that isn't listed before it"
  early_catch_up       | "operations"  | "has a catch-up station that doesn't come after its own"
  unknown_required     | "required"    | "isn't one of the draft's operations"
  duplicate_required   | "required"    | "is listed twice"
}

// `index` is a place in the flaw's `list`.
pub data InvalidPlan { index: Int, flaw: Flaw }

// Fails unless a unit could be built on a line of this many stations by following the list.
pub fn Plan.new(stations: Station, listed: [Operation], take required: Required = []) -> Plan {
  var operations = Map<Text, Operation>()
  for index, operation in listed {
    if index > 0 and operation.station < listed[index - 1].station {
      fail InvalidPlan { index, flaw: :out_of_station_order }
    }

    if operation.flaw(stations, operations) is some(flaw) { fail InvalidPlan { index, flaw } }
    operations[operation.id] = operation
  }

  for index, id in required {
    if not operations.has(id) { fail InvalidPlan { index, flaw: :unknown_required } }
    if required[..index].has(id) { fail InvalidPlan { index, flaw: :duplicate_required } }
  }

  Plan { stations, operations, required }
}

fn Operation.flaw(self, stations: Station, earlier: Map<Text, Operation>) -> Flaw? {
  if earlier.has(@id) { return :duplicate_id }
  if @station > stations or @catch_up_at.any(other => other > stations) { return :unknown_station }
  if @after.any(id => not earlier.has(id)) { return :unmet_prerequisite }
  if @catch_up_at.any(other => other <= @station) { return :early_catch_up }
  none
}
