// Reads the form for the generator and its outlets.
import unicode
import ./entries { Mistake, PowerEntry }
import ./limits { Limits }
import ./power { Outlet, Supply, Wiring, has_unique_labels }
import ./relabeling { Rows, RowsChanged, can_be_on_the_board, rows_of }
import ./setup { Round, Setup }

// `saved_label` is how the outlet is found again after it has been given a new label.
pub data OutletEntry {
  key row: Int,
  saved_label: Text?,
  label: Text,
  wiring: Wiring,
  limit: PowerEntry,
}

pub data SupplyEntry {
  generator: PowerEntry,
  l1: PowerEntry,
  l2: PowerEntry,
  l3: PowerEntry,
  outlets: List<OutletEntry>,
  seen: Rows,
}

pub fn SupplyEntry.from(setup: Setup) -> SupplyEntry {
  supply = setup.supply
  SupplyEntry {
    generator: PowerEntry.from(supply.generator),
    l1: PowerEntry.from(supply.l1),
    l2: PowerEntry.from(supply.l2),
    l3: PowerEntry.from(supply.l3),
    outlets: List.filled_by(supply.outlets.size, row => outlet_entry(row, supply.outlets[row])),
    seen: rows_of(setup),
  }
}

fn outlet_entry(row: Int, outlet: Outlet) -> OutletEntry {
  OutletEntry {
    row,
    saved_label: outlet.label,
    label: outlet.label,
    wiring: outlet.wiring,
    limit: PowerEntry.from(outlet.limit),
  }
}

pub fn SupplyEntry.add_outlet(edit self) {
  var number = 1
  while @outlets.any(outlet => outlet.label == "{number}") { number += 1 }

  row = (@outlets.last()?.row else 0) + 1
  @outlets.push(OutletEntry {
    row,
    saved_label: none,
    label: "{number}",
    wiring: :l1,
    limit: PowerEntry {},
  })
}

pub fn SupplyEntry.checked(self, current: Setup, round: Round) -> Limits
    fails RowsChanged | Mistake {
  claim if succeeds { has_unique_labels(result.supply.outlets) }

  @seen.check_against(current)
  supply = Supply {
    generator: @generator.checked("The generator"),
    l1: @l1.checked("Phase L1"),
    l2: @l2.checked("Phase L2"),
    l3: @l3.checked("Phase L3"),
    outlets: checked_outlets(@outlets),
  }

  var labels = Map<Text, Text>()
  for at, entry in @outlets {
    if entry.saved_label is some(was) { labels[was] = supply.outlets[at].label }
  }

  Limits { supply, round, seen: @seen, labels }
}

fn checked_outlets(rows: [OutletEntry]) -> List<Outlet> fails Mistake {
  claim if succeeds { result.all(it => can_be_on_the_board(it.label)) }

  if rows.is_empty() { fail Mistake { message: "Add at least one outlet." } }
  var outlets = List<Outlet>(), labels = Set<Text>()
  for entry in rows {
    invariant every outlet in outlets { labels.has(unicode.name_key(outlet.label)) }

    label = unicode.trim(entry.label)
    if label.is_empty() {
      fail Mistake { message: "Give each outlet the label that it has on the board." }
    }

    if not labels.add(unicode.name_key(label)) {
      fail Mistake { message: "Two outlets are labeled {label}." }
    }

    outlets.push(Outlet {
      label,
      wiring: entry.wiring,
      limit: entry.limit.checked("Outlet {label}"),
    })
  }

  outlets
}
