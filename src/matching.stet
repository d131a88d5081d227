// Finds a part for each socket. It fills one at a time with the best offer that it can reach, if
// need be by a chain in which sockets pass their parts along. An offer costs the same wherever it
// goes, so that fills as many as can be filled, and takes as little as it can from working units.
import ./fleet { Position }
import ./name { Name }
import ./survey { Source, Survey }
import ./swaps { Fits }

// `donors` lose a good part or get a hole. `work` is a rough count of the time that this took.
pub data Matching { fits: Fits, unfilled: List<Position>, donors: Set<Name>, work: Int }

type Matcher {
  survey: read Survey,
  spared: read Set<Name>,
  assigned: List<Int?>,  // Each socket's offer.
  assignees: List<List<Int>>,  // For each class, the sockets that have one and may give it up.
  used: List<Int>,  // For each class, how many of its ranked offers are gone.
  floor: List<Int>,  // For each class, the best Source that a chain through it could still reach.
  work: Int = 0,
}

// The `spared` units give up nothing that's good.
pub fn match_up(survey: Survey, spared: Set<Name>) -> Matching {
  claim every position in result.unfilled {
    any socket in survey.sockets { socket.position == position and socket.own is none }
  }

  var matcher = Matcher {
    survey,
    spared,
    assigned: survey.sockets.map(socket => socket.own),
    assignees: List.filled(survey.ranked.size, List<Int>()),
    used: List.filled(survey.ranked.size, 0),
    floor: List.filled(survey.ranked.size, Int(Source.spare)),
  }

  for at, socket in survey.sockets {
    if socket.own is some(own) and matcher.may_take(own) { matcher.assign(at, own) }
  }

  for at, socket in survey.sockets {
    if socket.own is none { matcher.fill(at) }
  }

  matcher.undo_idle_trades()
  matcher.outcome()
}

fn Matcher.may_take(self, offer: Int) -> Bool {
  donor = @survey.offers[offer].donor else return true
  not @spared.has(donor)
}

fn Matcher.assign(edit self, socket: Int, offer: Int) {
  @assigned[socket] = offer
  @assignees[@survey.offers[offer].class].push(socket)
}

fn Matcher.unassign(edit self, socket: Int) -> Int? {
  offer = try @assigned[socket].take()
  @assignees[@survey.offers[offer].class].retain(assignee => assignee != socket)
  offer
}

fn Matcher.best_left(edit self, class: Int) -> Int? {
  loop {
    offer = try @survey.ranked[class].get(@used[class])
    if @may_take(offer) { return offer }
    @used[class] += 1
    @work += 1
  }
}

// A new offer, and the rank of the whole chain that it ends.
data ChainEnd { offer: Int, rank: (Int, Int, Int) }

// Finding no offer ranks below every Source.
fn source_rank(end: ChainEnd?) -> Int { end?.rank.0 else Source.all.size }

// Leaves the socket empty if no chain reaches an offer.
fn Matcher.fill(edit self, empty: Int) {
  // For each class that's been reached, the socket that would get one.
  var wanted_by = Map<Int, Int>()
  var queue = Heap.of([(0, empty)], (a, b) => a < b)
  var best: ChainEnd? = none

  while queue.pop((a, b) => a < b) is some((chain_steps, socket)) {
    classes = @survey.sockets[socket].classes.filter(class => not wanted_by.has(class))
    @work += @survey.sockets[socket].classes.size
    for class in classes {
      wanted_by[class] = socket
      offer = @best_left(class) else continue
      (source, steps, unplugs) = @survey.offers[offer].rank()
      rank = (source, chain_steps + steps, unplugs)
      if best is not some(other) or rank < other.rank { best = ChainEnd { offer, rank } }
    }

    // No longer chain can beat a spare.
    if source_rank(best) == Int(Source.spare) { break }

    for class in classes {
      if @floor[class] >= source_rank(best) { continue }
      for assignee in @assignees[class] {
        @work += @survey.sockets[assignee].classes.size
        if @survey.sockets[assignee].classes.all(other => wanted_by.has(other)) { continue }
        queue.push((chain_steps + @steps_to_give_up(assignee), assignee), (a, b) => a < b)
      }
    }
  }

  // Offers only get used up, so no later chain through these classes will do better than this one.
  for class, _ in wanted_by { @floor[class] = max(@floor[class], source_rank(best)) }
  end = best else return
  @used[@survey.offers[end.offer].class] += 1
  @pass_along(end.offer, wanted_by)
}

// It costs nothing to change one's mind about a part that hasn't been fitted yet.
fn Matcher.steps_to_give_up(self, socket: Int) -> Int {
  own = @survey.sockets[socket].own else return 0
  if @assigned[socket] == own { @survey.offers[own].steps } else { 0 }
}

// Gives an offer to the socket that wants it, and that one's to the next, up to the empty one.
fn Matcher.pass_along(edit self, first: Int, wanted_by: Map<Int, Int>) {
  var offer = first
  loop {
    socket = wanted_by[@survey.offers[offer].class]
    given_up = @unassign(socket)
    @assign(socket, offer)
    offer = given_up else return
  }
}

// A later chain can make an earlier trade needless. A socket gets its own part back if the others
// that change can make do with the one that it was to get.
fn Matcher.undo_idle_trades(edit self) {
  for at, socket in @survey.sockets {
    own = socket.own else continue
    now = @assigned[at] else panic("a socket only gives up a part for another")
    if now == own { continue }

    taker = @assigned.find(own) else panic("a part is only given up to another socket")
    wanted_by = @chain_to(@survey.offers[now].class, taker) else continue
    _ = @unassign(at)
    _ = @unassign(taker)
    @assign(at, own)
    @pass_along(now, wanted_by)
  }
}

// Looks for a chain that would fill `empty` if there were one more part of the class `goal`, and in
// which no socket has its own part. For each class on the way, it has the socket that would get
// one.
fn Matcher.chain_to(edit self, goal: Int, empty: Int) -> Map<Int, Int>? {
  var wanted_by = Map<Int, Int>(), waiting: List<Int> = [empty]
  while waiting.pop() is some(socket) {
    @work += @survey.sockets[socket].classes.size
    for class in @survey.sockets[socket].classes {
      if wanted_by.has(class) { continue }
      wanted_by[class] = socket
      if class == goal { return wanted_by }
      for assignee in @assignees[class] {
        if @assigned[assignee] != @survey.sockets[assignee].own { waiting.push(assignee) }
      }
    }
  }

  none
}

fn Matcher.outcome(self) -> Matching {
  var found = Matching {
    fits: Map(),
    unfilled: [],
    donors: Set(),
    work: @work + @assigned.size + @used.size,
  }

  for at, socket in @survey.sockets {
    match @assigned[at] {
      none if socket.own is not none => panic("a socket only gives up a part for another")
      none => found.unfilled.push(socket.position)
      some(offer) => if socket.own != offer {
        found.fits[socket.position] = @survey.offers[offer].serial
        if @survey.offers[offer].donor is some(donor) { found.donors.add(donor) }
      }
    }
  }

  found
}
