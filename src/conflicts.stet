// Finds every measurement that's part of some conflict.
//
// It isn't enough to set one conflict aside and look again. If a 20' wall holds a 25' porch and a
// 30' deck, the deck's conflict would go unseen once the wall was set aside with the porch. So this
// supposes in turn that each member of a conflict is the wrong one, and looks among all the others.
import graph
import ./geometry { is_impossible }
import ./layout { Budget, Conflict, OutOfTries, are_real, is_in_conflict }
import ./plan { Measurement, Plan }

// Each of the conflicts has a suspect that none before it has, or links two that weren't linked. If
// the search ran out of tries, it isn't complete, and any measurement may be in a conflict that it
// didn't reach.
pub data Disputes { conflicts: List<Conflict>, suspects: Set<Size>, is_complete: Bool }

// The suspects are just the members of the conflicts.
pub spec fn Disputes.lists_its_suspects(self) -> Bool {
  every index: Size { @suspects.has(index) == is_in_conflict(@conflicts, index) }
}

pub fn find(shape: Plan, measurements: [Measurement], tries: Int) -> Disputes {
  claim are_real(shape, measurements, result.conflicts) and result.lists_its_suspects()
  claim result.is_complete or layout.fit failed

  var budget = Budget { tries }
  var found = Disputes { conflicts: [], suspects: Set(), is_complete: true }
  all: List<Size> = List.filled_by(measurements.size, index => index)
  found.search(shape, measurements, all, Set(), edit budget) catch OutOfTries(_) {
    found.is_complete = false
  }

  found
}

// `spared` are measurements that an earlier branch has already tried doing without.
fn Disputes.search(
  edit self,
  shape: Plan,
  measurements: [Measurement],
  included: [Size],
  take spared: Set<Size>,
  edit budget: Budget,
) {
  proved require are_real(shape, measurements, @conflicts) and @lists_its_suspects()
  claim are_real(shape, measurements, @conflicts) and @lists_its_suspects()
  claim if fails { layout.fit failed }

  if @are_shown_together(included) { return }
  :conflict(first) = layout.fit(shape, measurements, included, edit budget) else return

  conflict = without_bystanders(shape, measurements, first, edit budget)
  if not @are_shown_together(conflict.members) {
    @conflicts.push(conflict)
    @suspects.extend(conflict.members)
  }

  for member in conflict.members {
    if spared.has(member) { continue }
    @search(
      shape,
      measurements,
      included.filter(index => index != member),
      copy spared,
      edit budget,
    )
    spared.add(member)
  }
}

// If these are, then a conflict among them would show nothing new.
fn Disputes.are_shown_together(self, members: [Size]) -> Bool {
  if not members.all(member => @suspects.has(member)) { return false }
  var linked = link(@conflicts)
  members.all(member => linked.find(member) == linked.find(members[0]))
}

// Drops the members that a conflict doesn't need. Numbers that don't add up are left whole, since
// that's the sum that someone would check by hand.
fn without_bystanders(
  shape: Plan,
  measurements: [Measurement],
  first: Conflict,
  edit budget: Budget,
) -> Conflict {
  proved require is_impossible(shape, measurements, first.members)
  claim if succeeds { is_impossible(shape, measurements, result.members) }

  if first.reason is :gap(gap) and gap.unmeasured.is_empty() { return first }

  var conflict = first
  for member in first.members {
    if not conflict.members.has(member) { continue }
    others = conflict.members.filter(index => index != member)
    if layout.fit(shape, measurements, others, edit budget) is :conflict(smaller) {
      conflict = smaller
    }
  }

  conflict
}

// Puts conflicts together if they share a measurement, since one wrong number may explain them all.
pub fn cluster(found: [Conflict]) -> List<List<Conflict>> {
  var linked = link(found), clusters = Map<Size, List<Conflict>>()
  for conflict in found {
    clusters.get_or_insert(linked.find(conflict.members[0]), []).push(conflict)
  }

  clusters.values()
}

fn link(found: [Conflict]) -> graph.UnionFind {
  var linked = graph.UnionFind.new()
  for conflict in found {
    for member in conflict.members { _ = linked.union(conflict.members[0], member) }
  }

  linked
}
