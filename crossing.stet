// Crosses an owner's links of rows with its links of columns, which gives all of its parcels.

part of plan

// The parcels that pair one of these links of rows with one of these links of columns.
fn Plan.parcels_along(self, row_links: [Link], column_links: [Link]) -> List<Parcel> {
  spec outward = receivers_rise(row_links, @to.rows) and receivers_rise(column_links, @to.columns)
  spec inward = senders_rise(row_links, @from.rows) and senders_rise(column_links, @from.columns)
  spec joined = are_links(row_links, @rows, @from.rows, @to.rows)
    and are_links(column_links, @columns, @from.columns, @to.columns)

  // The guards rest on these. A user's `must not panic` refuses them if they rest on `are_links`,
  // which isn't known to return.
  proved require are_within(row_links, @from.rows, @to.rows)
  proved require are_within(column_links, @from.columns, @to.columns)
  claim if joined {
    every parcel in result { @has_parcel(parcel) }
  }

  claim every rows in row_links { @pairs_row(result, rows, column_links) }
  claim if outward { is_by_receiver(result, @to.owners()) }
  claim if inward { is_by_sender(result, @from.owners()) }
  claim every parcel in result { @is_pairing(parcel, row_links, column_links) }

  var parcels = List<Parcel>()
  for r, rows in row_links {
    invariant if joined {
      every parcel in parcels { @has_parcel(parcel) }
    }

    invariant every parcel in parcels { @is_pairing(parcel, row_links, column_links) }
    invariant every earlier in row_links[..r] { @pairs_row(parcels, earlier, column_links) }
    invariant if outward {
      is_by_receiver(parcels, past_receivers(row_links, r) * @to.columns.owners)
    }

    invariant if inward {
      is_by_sender(parcels, past_senders(row_links, r) * @from.columns.owners)
    }

    for c, columns in column_links {
      invariant if joined {
        every parcel in parcels { @has_parcel(parcel) }
      }

      invariant every parcel in parcels { @is_pairing(parcel, row_links, column_links) }
      invariant every earlier in row_links[..r] { @pairs_row(parcels, earlier, column_links) }
      invariant @pairs_row(parcels, rows, column_links[..c])
      invariant if outward {
        is_by_receiver(
          parcels,
          rows.receiver * @to.columns.owners + past_receivers(column_links, c),
        )
      }

      invariant if inward {
        is_by_sender(parcels, rows.sender * @from.columns.owners + past_senders(column_links, c))
      }

      sender = @from.owner_at(rows.sender, columns.sender)
      receiver = @to.owner_at(rows.receiver, columns.receiver)
      proof links_fit(self, rows, columns)
      route = Route { rows, columns }
      proof {
        index_splits(rows.sender, columns.sender, @from.columns.owners)
        index_splits(rows.receiver, columns.receiver, @to.columns.owners)
        if joined { links_make_route(self, sender, receiver, route) }
      }

      if Parcel.if_needed(sender, receiver, route) is some(parcel) {
        prove if joined { @has_parcel(parcel) }
        prove @is_pairing(parcel, row_links, column_links)
        proof one_more_parcel(self, parcels, parcel, row_links[..r], column_links)
        parcels.push(parcel)
      }
    }
  }

  parcels
}

// The claims above are written in these terms.

// The parcel is between the owners of one of these links of rows and one of these links of columns.
spec fn Plan.is_pairing(self, parcel: Parcel, row_links: [Link], column_links: [Link]) -> Bool {
  any rows in row_links {
    any columns in column_links {
      parcel.sender == rows.sender * @from.columns.owners + columns.sender
        and parcel.receiver == rows.receiver * @to.columns.owners + columns.receiver
    }
  }
}

// There's a parcel for this link of rows with each of these links of columns, if one is needed.
spec fn Plan.pairs_row(self, parcels: [Parcel], rows: Link, column_links: [Link]) -> Bool {
  every columns in column_links {
    sender = rows.sender * @from.columns.owners + columns.sender
    receiver = rows.receiver * @to.columns.owners + columns.receiver
    if sender != receiver and rows.overlap.size > 0 and columns.overlap.size > 0 {
      has_pair(parcels, sender, receiver)
    }
  }
}

// The owner after the last receiver of the first `done` links.
spec fn past_receivers(links: [Link], done: Int) -> Int {
  if 0 < done <= links.size { links[done - 1].receiver + 1 } else { 0 }
}

spec fn past_senders(links: [Link], done: Int) -> Int {
  if 0 < done <= links.size { links[done - 1].sender + 1 } else { 0 }
}
