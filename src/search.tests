// Searching the entries, by calling the server directly, as anyone could.
import server/scenarios { TestClient, stored_rows }
import ./books
import ./entry_search { Search }
import ./helpers/entries { paying, paying_round, voiding }
import ./helpers/hales { ann_with_sample, ann_with_six_entries }
import ./helpers/tree { removing_person, rename }
import ./helpers/users { admitted, admitting, joined }
import ./main { play }
import ./spelling { Strokes, typed }
import ./state { Reference }

with scenarios

// Returns the matches' positions and their total, as in "5 3 1: 13000.00".
fn found(reader: TestClient, id: Str, search: Search) -> Text {
  shown = reader.send(Server.books.entries(id, true, search))
  positions = shown.newest.map(it => "{it.position}").join(" ")
  "{positions}: {shown.total else panic("nothing was searched for")}"
}

const nothing = ": 0.00"

test "a search finds one phrase in a name or a reference, and totals what it finds" {
  play(() => {
    (ann, id) = ann_with_six_entries()
    expect found(ann, id, " LILY ") == "5 3 1: 13000.00"
    expect found(ann, id, "Lily  Hale") == "5 3 1: 13000.00"
    expect found(ann, id, "hale") == "5 4 3 2 1: 53500.00"
    expect found(ann, id, "4417") == "0: 100000.00"
    expect found(ann, id, "Cheque 441") == "1 0: 105000.00"
    expect found(ann, id, "december") == "4 3 2: 49000.00"
    expect found(ann, id, "refund") == "5: -500.00"

    // This is in both the name and the reference of most entries, which still count once.
    expect found(ann, id, "e") == "5 4 3 2 1 0: 153500.00"
    absent: [Search] = ["Clara", "Hale Lily", "%", ".*", "l_ly", "Hale cheque", "5000"]
    for search in absent { expect found(ann, id, search) == nothing }
  })
}

test "capitals make no difference in any alphabet, but accents do" {
  play(() => {
    (ann, id) = ann_with_six_entries()
    rename(ann, id, hales.anna, "Zoe\u{308} Strauß")
    ann.send(paying(ann, id, hales.noah, 0.01, reference: "ΠΟΣΟ José 50%.*"))
    for search in ["ZOË", "zoe\u{308}", "STRAUSS", "\u{a0}zoë s\t"] {
      expect found(ann, id, "{search}") == "2: 27000.00"
    }

    for search in ["ΠΟΣ", "ποσο", "JOSÉ", "JOSE\u{301}", "%", ".*"] {
      expect found(ann, id, "{search}") == "6: 0.01"
    }

    for search in ["zoe", "jose", "josè", "líly"] { expect found(ann, id, "{search}") == nothing }
  })
}

test "a search finds what reads the same, and a relative still finds no reference" {
  reference: Reference = each("cheque  4417", "cheque\u{a0}4417", "cheque \u{200e}4417")
  play(() => {
    (ann, id) = ann_with_sample()
    bo = admitted(ann, id, "bo")
    rename(ann, id, hales.anna, "İpek Yıldız")
    rename(ann, id, hales.lily, "Lily O’Brien")
    rename(ann, id, hales.noah, "Noah  Hale")
    ann.send(paying(ann, id, hales.margaret, 100.00, reference: reference))
    ann.send(paying_round(ann, id, 50))
    for reader in [ann, bo] {
      expect found(reader, id, "YILDIZ") == "2: 27000.00"
      expect found(reader, id, "ipek") == "2: 27000.00"
      expect found(reader, id, "o'brien") == "3: 13500.00"
      expect found(reader, id, "Noah Hale") == "4: 13500.00"
      expect found(reader, id, "cheque4417") == nothing
      expect reader.send(Server.books.entries(id, false, "\u{200e}"))
        == reader.send(Server.books.entries(id, false))
    }

    expect found(ann, id, "cheque 4417") == "0: 100.00" and found(bo, id, "cheque 4417") == nothing
  })
}

test "each spelling that's refused as a sibling's name finds their entries, and a reference" (
  strokes: Strokes,
) {
  set_time_limit(2m)
  play(() => {
    (ann, id) = ann_with_sample()
    rename(ann, id, hales.lily, "{typed(strokes, 0)}")
    ann.send(paying(ann, id, hales.lily, 1.00))
    rename(ann, id, hales.anna, "Una")
    ann.send(paying(ann, id, hales.anna, 2.00, reference: "{typed(strokes, 0)}"))
    for variation in 0..12 {
      spelling = typed(strokes, variation)
      expect rename(ann, id, hales.noah, "{spelling}") fails e
        and e.message.contains("is already listed")
      expect found(ann, id, "{spelling}") == "1 0: 3.00"
    }
  })
}

test "a blank search gives the usual list, and one of over 100 characters is refused" {
  play(() => {
    (ann, id) = ann_with_six_entries()
    usual = ann.send(Server.books.entries(id, false))
    expect usual.newest.size == 6 and usual.total is none
    expect ann.send(Server.books.entries(id, false, "   ")) == usual
    for (length, status) in [(100, 200), (101, 400)] {
      body: Text = "\{\"id\": \"{id}\", \"wants_all\": false, \"search\": \"{"é".repeat(length)}\"}"
      expect ann.post("/_calls/books/entries", body).status() == status
    }
  })
}

test "a void entry is found but isn't in the total, and searching saves nothing" {
  play(() => {
    (ann, id) = ann_with_six_entries()
    ann.send(voiding(ann, id, 1))
    tables = ["estates", "history", "entries", "tallies"]
    before = tables.map(name => stored_rows(table: name))
    expect found(ann, id, "lily") == "5 3 1: 8000.00" and found(ann, id, "4418") == "1: 0.00"
    expect tables.map(name => stored_rows(table: name)) == before
  })
}

test "an entry is found by the name that it's listed under, even once its person is removed" {
  play(() => {
    (ann, id) = ann_with_six_entries()
    rename(ann, id, hales.lily, "Lily Shaw")
    ann.send(removing_person(ann, id, hales.david))
    expect found(ann, id, "shaw") == "5 3 1: 13000.00"
    expect found(ann, id, "lily hale") == nothing
    expect found(ann, id, "noah") == "4: 13500.00"
  })
}

test "a relative searches only the names, and to an invitee the estate doesn't exist" {
  play(() => {
    (ann, id) = ann_with_six_entries()
    (bo, cy) = (admitted(ann, id, "bo"), joined("cy"))
    ann.send(admitting(id, "cy"))
    expect found(bo, id, "okafor") == "0: 100000.00" and found(bo, id, "lily") == "5 3 1: 13000.00"
    for search in ["4417", "cheque", "december", "u"] {
      expect found(bo, id, "{search}") == nothing
    }

    reply = cy.post_call(Server.books.entries(id, false, "lily"))
    if_missing = cy.post_call(Server.books.entries("0".repeat(id.size), false, "lily"))
    expect reply.status() == 404 and reply.body == if_missing.body
  })
}

test "the last 100 matches are listed, but an old one is found, and all are counted and totaled" {
  play(() => {
    (ann, id) = ann_with_six_entries()
    for _ in 0..150 { ann.send(paying(ann, id, hales.anna, 1.00)) }
    expect found(ann, id, "4417") == "0: 100000.00"
    expect ann.send(Server.books.entries(id, false, "4417")).newest.size == 1
    (last, all) = (
      ann.send(Server.books.entries(id, false, "anna")),
      ann.send(Server.books.entries(id, true, "anna")),
    )
    expect all.newest.map(it => it.position) == List.filled_by(150, at => 155 - at) + [2]
    expect last.newest == all.newest[..100] and (last.more_count, all.more_count) == (51, 0)
    expect last.total == 27_150.00 and all.total == 27_150.00
  })
}
