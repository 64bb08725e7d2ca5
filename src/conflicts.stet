// Finds every measurement that's part of some conflict.
//
// It isn't enough to set one conflict aside and look again. If a 20' wall holds a 25' porch and a
// 30' deck, the deck's conflict would go unseen once the wall was set aside with the porch. So this
// supposes in turn that each member of a conflict is the wrong one, and looks among all the others.
import graph
import ./geometry { is_impossible }
import ./layout { Budget, Conflict, OutOfTries, are_real, is_in_conflict }
import ./plan { Measurement, Plan }

// Each of the conflicts has a suspect that none before it has, or links two that weren't linked. If
// the search ran out of tries, it isn't complete, and any measurement may be in a conflict that it
// didn't reach. `block_of` gives the same number to measurements that the conflicts link.
pub data Disputes {
  conflicts: List<Conflict>,
  suspects: Set<Size>,
  block_of: List<Size>,
  is_complete: Bool,
}

// The suspects are just the members of the conflicts.
pub spec fn Disputes.lists_its_suspects(self) -> Bool {
  every index: Size { @suspects.has(index) == is_in_conflict(@conflicts, index) }
}

pub fn find(shape: Plan, measurements: [Measurement], tries: Int) -> Disputes {
  claim are_real(shape, measurements, result.conflicts) and result.lists_its_suspects()
  claim result.is_complete or Budget.spend failed

  var budget = Budget { tries }, seen = List<Conflict>()
  block_of = link([]).labels(measurements.size)
  var found = Disputes { conflicts: [], suspects: Set(), block_of, is_complete: true }
  found.search(shape, measurements, Branch {}, edit seen, edit budget) catch OutOfTries(_) {
    found.is_complete = false
  }

  found
}

// A branch looks for the conflicts that have all the `spared` measurements, and none of the
// `dropped`. An earlier branch has already tried doing without each of those that are spared.
data Branch { dropped: Set<Size> = Set(), spared: Set<Size> = Set() }

// Looking through more of the latest conflicts than this would cost more than a try is meant to.
const remembered = 200

// `seen` has each conflict that has been met, whether or not it's one that's shown.
fn Disputes.search(
  edit self,
  shape: Plan,
  measurements: [Measurement],
  take branch: Branch,
  edit seen: List<Conflict>,
  edit budget: Budget,
) {
  proved require are_real(shape, measurements, @conflicts) and @lists_its_suspects()
  claim are_real(shape, measurements, @conflicts) and @lists_its_suspects()
  claim if fails { Budget.spend failed }

  all: List<Size> = List.filled_by(measurements.size, index => index)
  included = all.filter(index => not branch.dropped.has(index))
  if @are_shown_together(included) or @is_redundant(shape, measurements, branch) { return }

  // Sums that don't close go first, or one with a smaller conflict inside it would never be shown.
  wants_sum = not layout.add_up(shape, measurements, included)
  var members = List<Size>()
  if branch.narrowest(seen.last_items(remembered), wants_sum) is some(known) {
    members = known
  } else {
    :conflict(first) = layout.fit(shape, measurements, included, edit budget) else return
    conflict = without_bystanders(shape, measurements, first, edit budget)
    if not @are_shown_together(conflict.members) {
      @conflicts.push(conflict)
      @suspects.extend(conflict.members)
      @block_of = link(@conflicts).labels(measurements.size)
    }

    members = conflict.members
    seen.push(conflict)
  }

  // A number that measures the same as a dropped one goes first, since sparing it tends to make all
  // the later branches redundant.
  reopened = Set.of(branch.dropped.keys().map(index => shape.span(measurements[index].run)))
  for member in members.sorted_by(index => not reopened.has(shape.span(measurements[index].run))) {
    if branch.spared.has(member) { continue }
    budget.spend()
    var without = copy branch
    without.dropped.add(member)
    @search(shape, measurements, without, edit seen, edit budget)
    branch.spared.add(member)
  }
}

// Of the sums that are still in this branch, or else of its other conflicts, the members of the one
// that splits it the fewest ways.
fn Branch.narrowest(self, seen: [Conflict], wants_sum: Bool) -> List<Size>? {
  seen
    .filter(each => each.is_sum() == wants_sum and not each.members.any(one => @dropped.has(one)))
    .min_by(each => each.members.count(member => not @spared.has(member)))?.members
}

// Dropping a number changes nothing if spared ones add up to it, so the branch that keeps it finds
// all that this one would. They have to be shown with it already, or a link between two blocks of
// conflicts could be missed.
fn Disputes.is_redundant(self, shape: Plan, measurements: [Measurement], branch: Branch) -> Bool {
  branch.spared.keys().group_by(index => @block_of[index]).any((block, spared) => {
    dropped = branch.dropped.keys().filter(index => @block_of[index] == block)
    layout.imply_any(shape, measurements, spared, dropped)
  })
}

// If these are, then a conflict among them would show nothing new.
fn Disputes.are_shown_together(self, members: [Size]) -> Bool {
  members.all(member => @suspects.has(member) and @block_of[member] == @block_of[members[0]])
}

// Drops the members that a conflict doesn't need. Numbers that don't add up are left whole, since
// that's the sum that someone would check by hand.
fn without_bystanders(
  shape: Plan,
  measurements: [Measurement],
  first: Conflict,
  edit budget: Budget,
) -> Conflict {
  proved require is_impossible(shape, measurements, first.members)
  claim if succeeds { is_impossible(shape, measurements, result.members) }

  if first.is_sum() { return first }

  var conflict = first
  for member in first.members {
    if not conflict.members.has(member) { continue }
    others = conflict.members.filter(index => index != member)
    if layout.fit(shape, measurements, others, edit budget) is :conflict(smaller) {
      conflict = smaller
    }
  }

  conflict
}

// Puts conflicts together if they share a measurement, since one wrong number may explain them all.
pub fn cluster(found: [Conflict]) -> List<List<Conflict>> {
  var linked = link(found), clusters = Map<Size, List<Conflict>>()
  for conflict in found {
    clusters.get_or_insert(linked.find(conflict.members[0]), []).push(conflict)
  }

  clusters.values()
}

fn link(found: [Conflict]) -> graph.UnionFind {
  var linked = graph.UnionFind.new()
  for conflict in found {
    for member in conflict.members { _ = linked.union(conflict.members[0], member) }
  }

  linked
}
