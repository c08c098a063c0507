// Puts the whole report together: each shape's or page's summary, followed by its waterfalls.
import ./collection { Collection }
import ./groups { Group }
import ./lineage { Callers, without_zero_parents }
import ./page_summary { page_summary }
import ./pages { group_by_page }
import ./runs { MinRun, find_runs }
import ./shapes { group_by_shape }
import ./shape_summary { shape_summary }
import ./timeline { Fill }
import ./tree { Tree }
import ./waterfall as waterfalls { Style, waterfall }

pub type Grouping = shape | page

// `slowest` is how many waterfalls to print for each group, or none for all of them.
pub data Settings {
  grouping: Grouping,
  callers: Callers,
  min_run: MinRun,
  style: Style,
  slowest: Size? = none,
}

// The tree has each of the request's spans once, and no others. Its adoptions follow `callers`.
spec fn is_tree_of(collection: Collection, callers: Callers, trace: Text, tree: Tree) -> Bool {
  collection.requests.get(trace) is some(spans)
    and identical(tree.lineage.callers, callers)
    and is_permutation(
      tree.lineage.spans,
      without_zero_parents(spans.entry_list().map(entry => entry.value)),
    )
}

// Passes the report to `add` a piece at a time.
pub fn write_report<E>(collection: Collection, settings: Settings, add: fn([u8]) fails E) {
  // Unless they're limited, there are as many waterfalls as requests, and each request has one.
  claim if succeeds and settings.slowest is none {
    waterfall.calls.size == collection.requests.size
  } except [add]

  claim if succeeds and settings.slowest is none {
    every trace, _ in collection.requests {
      any waterfall(tree, _, _, _) returned _ {
        is_tree_of(collection, settings.callers, trace, tree)
      }
    }
  } except [add]

  // A waterfall is drawn with its own tree's runs.
  claim before waterfall(tree, runs, _, _) { runs == find_runs(tree, settings.min_run) } except [
    add,
  ]

  groups = group_requests(collection, settings)
  spans = collection.requests.map((_, each) => each.size).sum().with_noun("span", "spans")
  requests = collection.requests.size.with_noun("request", "requests")
  noun = settings.grouping.name
  add("{spans} in {requests} of {groups.size.with_noun(noun, "{noun}s")}\n")
  if not groups.is_empty() { add("{legend()}\n") }

  for at, group in groups {
    invariant if settings.slowest is none {
      waterfall.calls.size == groups[..at].sum(done => done.trees.size)
    }

    invariant if settings.slowest is none {
      every done in groups[..at] {
        every tree in done.trees {
          any waterfall(drawn, _, _, _) returned _ { identical(drawn, tree) }
        }
      }
    }

    runs = group.trees.map(tree => find_runs(tree, settings.min_run))
    overview = match settings.grouping {
      :shape => shape_summary(at + 1, group.trees, runs)
      :page => page_summary(at + 1, group.trees, runs, settings.min_run)
    }

    add("\n{overview}")
    shown = group.trees.first_items(settings.slowest else group.trees.size)
    for rank, tree in shown {
      add("\n{waterfall(tree, runs[rank], settings.style, settings.grouping is :page)}")
    }

    hidden = group.trees.size - shown.size
    if hidden > 0 {
      add("({hidden.with_noun("waterfall", "waterfalls")} not shown)\n")
    }
  }
}

fn group_requests(collection: Collection, settings: Settings) -> List<Group> {
  // The groups have a tree for each request, and no more trees than that.
  claim result.sum(group => group.trees.size) == collection.requests.size
  claim every trace, _ in collection.requests {
    any group in result {
      any tree in group.trees { is_tree_of(collection, settings.callers, trace, tree) }
    }
  }

  trees = collection.requests.map((_, spans) => Tree(spans.values(), settings.callers))
  prove every trace, _ in collection.requests {
    any tree in trees { is_tree_of(collection, settings.callers, trace, tree) }
  }

  match settings.grouping {
    :shape => group_by_shape(trees)
    :page => group_by_page(trees)
  }
}

fn legend() -> Text {
  "Times are in ms. {Fill.own.symbol} is own time, {Fill.waiting.symbol} is waiting for children, "
    + "and {Fill.unknown.symbol} is a lost parent."
}
