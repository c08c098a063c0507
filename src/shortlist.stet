// Picks out a few spans that are enough to tell whether none, one or several enclose an orphan. So
// judging an orphan takes the same time however large its request is.
import ./lineage { Lineage }

// A search for a parent leaves out the spans that are below one lost parent, and asks whether a
// span lasts until some moment.
pub spec fn qualifies(lineage: Lineage, node: Int, lost: Text?, until: Int) -> Bool {
  span = lineage.spans.get(node) else return false
  top = lineage.spans.get(lineage.forest.places[node].top) else return false
  top.parent != lost and until <= span.time.end
}

// It stands for the first `count` spans. Any search that one of those qualifies for finds that span
// on the list, or else two others.
pub spec fn is_shortlist(lineage: Lineage, listed: [Size], count: Int) -> Bool {
  listed.all_distinct(node => node)
    and every node in listed { node < count }
    and every node in 0..count {
      every lost: Text?, until: Int {
        if qualifies(lineage, node, lost, until) {
          listed.has(node) or listed.count(other => qualifies(lineage, other, lost, until)) >= 2
        }
      }
    }
}

pub spec fn are_shortlists(lineage: Lineage, lists: [List<Size>]) -> Bool {
  every last, listed in lists { is_shortlist(lineage, listed, last + 1) }
}

// Returns a shortlist for each span, which stands for that span and all that are before it.
//
// None has more than four spans, since one of any five is redundant: the first to end of three that
// are related, or if no three are, the first to end of all five.
pub fn shortlists(lineage: Lineage) -> List<List<Size>> {
  claim result.size == lineage.spans.size and are_shortlists(lineage, result)

  var lists = List<List<Size>>(), listed = List<Size>()
  for node in 0..lineage.spans.size {
    invariant lists.size == node and are_shortlists(lineage, lists)
    invariant is_shortlist(lineage, listed, node)  // It stands for the spans so far.

    listed.push(node)
    drop_one_redundant(lineage, edit listed, node + 1)
    lists.push(listed)
  }

  lists
}

fn drop_one_redundant(lineage: Lineage, edit listed: List<Size>, count: Int) {
  proved require count <= lineage.spans.size and is_shortlist(lineage, listed, count)
  claim is_shortlist(lineage, listed, count)

  at = listed.find_where(node => is_redundant(lineage, listed, node)) else return
  spec before = listed
  spec dropped = listed[at]
  _ = listed.remove(at)
  prove every lost: Text?, until: Int {
    before.count(other => qualifies(lineage, other, lost, until))
      == listed.count(other => qualifies(lineage, other, lost, until))
        + Int(qualifies(lineage, dropped, lost, until))
  }

  prove every node in before { node == dropped or listed.has(node) }
  prove every lost: Text?, until: Int {
    if qualifies(lineage, dropped, lost, until) {
      before.count(other => qualifies(lineage, other, lost, until)) >= 3
    }
  }
}

// Two other spans on the list last as long as this one, whichever lost parent's spans are left out.
fn is_redundant(lineage: Lineage, listed: [Size], node: Size) -> Bool {
  claim if result {
    every lost: Text?, until: Int {
      if qualifies(lineage, node, lost, until) {
        listed.count(other => other != node and qualifies(lineage, other, lost, until)) >= 2
      }
    }
  }

  end = lineage.spans[node].time.end
  rivals = listed.filter(other => other != node and end <= lineage.spans[other].time.end)
  prove every lost: Text?, until: Int {
    if qualifies(lineage, node, lost, until) {
      listed.count(other => other != node and qualifies(lineage, other, lost, until))
        >= rivals.count(other => qualifies(lineage, other, lost, until))
    }
  }

  prove every lost: Text?, until: Int {
    if rivals.all(rival => qualifies(lineage, rival, lost, until)) {
      rivals.count(other => qualifies(lineage, other, lost, until)) == rivals.size
    }
  }

  rivals.size >= 2 and rivals.all(rival => {
    lineage.are_related(rival, node)
      or rivals.count(other => not lineage.are_related(other, rival)) >= 2
  })
}
