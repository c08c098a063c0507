// Picks out a few spans that are enough to tell whether none, one or several enclose an orphan. So
// judging an orphan takes the same time however large its request is.
import ./lineage { Lineage }

// A search for a parent leaves out the spans that are below one lost parent, and asks whether a
// span lasts until some moment.
pub spec fn qualifies(lineage: Lineage, node: Int, lost: Text?, until: Int) -> Bool {
  span = lineage.spans.get(node) else return false
  top = lineage.spans.get(lineage.forest.places[node].top) else return false
  top.parent != lost and until <= span.time.end
}

// Here a service of none stands for every service.
pub spec fn is_of(lineage: Lineage, node: Int, service: Text?) -> Bool {
  lineage.spans.get(node) is some(span) and (service is none or service == span.service)
}

// It stands for those of the first `count` spans that are of `service`. Any search that one of
// those qualifies for finds that span on the list, or else two others.
pub spec fn is_shortlist(lineage: Lineage, listed: [Size], service: Text?, count: Int) -> Bool {
  listed.all_distinct(node => node)
    and every node in listed { node < count and is_of(lineage, node, service) }
    and every node in 0..count {
      every lost: Text?, until: Int {
        if is_of(lineage, node, service) and qualifies(lineage, node, lost, until) {
          listed.has(node) or listed.count(other => qualifies(lineage, other, lost, until)) >= 2
        }
      }
    }
}

pub spec fn are_shortlists(lineage: Lineage, lists: [List<Size>]) -> Bool {
  lists.size <= lineage.spans.size and every node, listed in lists {
    is_shortlist(lineage, listed, lineage.caller_of(node), started_by(lineage, node))
  }
}

// How many spans start no later than this one does. They're the first so many.
pub spec fn started_by(lineage: Lineage, node: Size) -> Int {
  opaque

  require node < lineage.spans.size
  claim node < result <= lineage.spans.size
  claim every other, span in lineage.spans {
    (other < result) == (span.time.start <= lineage.spans[node].time.start)
  }

  lineage.spans.find_where(span => span.time.start > lineage.spans[node].time.start)
    else lineage.spans.size
}

// Returns a shortlist for each span. It stands for the spans that start no later than that one, and
// if its service has a caller, for just the caller's.
//
// None has more than four spans, since one of any five is redundant: the first to end of three that
// are related, or if no three are, the first to end of all five.
pub fn shortlists(lineage: Lineage) -> List<List<Size>> {
  claim result.size == lineage.spans.size and are_shortlists(lineage, result)

  // A span joins at most two of these, however many callers there are.
  var by_caller = Map<Text?, List<Size>>()
  for node in 0..lineage.spans.size { by_caller[lineage.caller_of(node)] = [] }

  var lists = List<List<Size>>(), started: Size = 0
  for node, span in lineage.spans {
    invariant lists.size == node and are_shortlists(lineage, lists)
    invariant started == if node == 0 { 0 } else { started_by(lineage, node - 1) }
    invariant stand_for(lineage, by_caller, started)  // They stand for the spans that have started.

    while lineage.spans.get(started) is some(next) and next.time.start <= span.time.start {
      invariant started <= started_by(lineage, node) and stand_for(lineage, by_caller, started)

      add_span(lineage, edit by_caller, started)
      started += 1
    }

    lists.push(by_caller[lineage.caller_of(node)])
  }

  lists
}

spec fn stand_for(lineage: Lineage, by_caller: Map<Text?, List<Size>>, count: Int) -> Bool {
  every service, listed in by_caller { is_shortlist(lineage, listed, service, count) }
}

fn add_span(lineage: Lineage, edit by_caller: Map<Text?, List<Size>>, node: Size) {
  proved require node < lineage.spans.size and stand_for(lineage, by_caller, node)
  claim stand_for(lineage, by_caller, node + 1)

  own: Text? = lineage.spans[node].service
  if edit by_caller.get(own) is some(listed) { add_to_list(lineage, edit listed, own, node) }
  if edit by_caller.get(none) is some(listed) { add_to_list(lineage, edit listed, none, node) }
}

fn add_to_list(lineage: Lineage, edit listed: List<Size>, service: Text?, node: Size) {
  proved require is_of(lineage, node, service) and is_shortlist(lineage, listed, service, node)
  claim is_shortlist(lineage, listed, service, node + 1)

  listed.push(node)
  drop_one_redundant(lineage, edit listed, service, node + 1)
}

fn drop_one_redundant(lineage: Lineage, edit listed: List<Size>, service: Text?, count: Int) {
  proved require count <= lineage.spans.size and is_shortlist(lineage, listed, service, count)
  claim is_shortlist(lineage, listed, service, count)

  at = listed.find_where(node => is_redundant(lineage, listed, node)) else return
  spec before = listed
  spec dropped = listed[at]
  _ = listed.remove(at)
  prove every lost: Text?, until: Int {
    before.count(other => qualifies(lineage, other, lost, until))
      == listed.count(other => qualifies(lineage, other, lost, until))
        + Int(qualifies(lineage, dropped, lost, until))
  }

  prove every node in before { node == dropped or listed.has(node) }
}

// Two other spans on the list last as long as this one, whichever lost parent's spans are left out.
fn is_redundant(lineage: Lineage, listed: [Size], node: Size) -> Bool {
  claim if result {
    every lost: Text?, until: Int {
      if qualifies(lineage, node, lost, until) {
        listed.count(other => other != node and qualifies(lineage, other, lost, until)) >= 2
      }
    }
  }

  end = lineage.spans[node].time.end
  rivals = listed.filter(other => other != node and end <= lineage.spans[other].time.end)
  prove every lost: Text?, until: Int {
    if qualifies(lineage, node, lost, until) {
      listed.count(other => other != node and qualifies(lineage, other, lost, until))
        >= rivals.count(other => qualifies(lineage, other, lost, until))
    }
  }

  prove every lost: Text?, until: Int {
    if rivals.all(rival => qualifies(lineage, rival, lost, until)) {
      rivals.count(other => qualifies(lineage, other, lost, until)) == rivals.size
    }
  }

  rivals.size >= 2 and rivals.all(rival => {
    lineage.are_related(rival, node)
      or rivals.count(other => not lineage.are_related(other, rival)) >= 2
  })
}
