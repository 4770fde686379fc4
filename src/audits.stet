// Auditors count the boxes that collectors bring in. A box has the id of the visit that took it.
import error
import format
import json { Json }
import sql { Row }
import server/db { Page, Tx }
import server/http { Created }
import server/owned
import server/verbs { Verbs }
import ./access { Auditor }
import ./books { Books }
import ./cash { Cash, Denomination, SentCash }
import ./comparison { Difference, Status }
import ./stations { Name }

pub fn add_routes(edit router: http.Router<Text>) {
  // A tampered station can put 100,000 kinds in one box, and each count keeps a copy of them.
  router.with(http.Options { cpu: 3s }, group => {
    group.read("GET /boxes", list_boxes)
    group.query("GET /boxes/:id", show_box)
    group.change("POST /boxes/:id/counts", add_count)
  })
}

data StoredBox is Row {
  id: Int,
  seal: Text,
  station_id: Int,
  collector_id: Int,
  taken_at: Moment,
  books: json.AsText<Books>,
  is_uploaded: Bool,
  is_withdrawn: Bool,
  counted: json.AsText<Cash>?,  // the latest count
}

fn boxes(auditor: Auditor) -> sql.Rows<StoredBox> {
  """
    select visit.id, box_seal as seal, station_id, collector_id, at as taken_at, books,
      coalesce(uploaded_through >= at, false) as is_uploaded, withdrawn_at is not null as is_withdrawn,
      (select counted from {access.counts(auditor)} where visit_id = visit.id
        order by box_count.id desc limit 1) as counted
    from {access.visits()} join {access.stations()} on station.id = station_id
    where box_seal is not null
    """
}

// Fails with 404 if there's no such box.
fn find_box(auditor: Auditor, edit tx: Tx, id: Int) -> StoredBox {
  error.found(tx.find<StoredBox>(boxes(auditor), id))
}

data Report is Json {
  id: Int,
  seal: Text,
  station_id: Int,
  collector_id: Int,
  taken_at: Moment,
  status: Status,
  expected: Cash,
  expected_total: Int,
  counted: Cash?,
  counted_total: Int?,
  differences: List<Difference>?,
  unexplained_change: Cash,
}

// Whether this count has just the coins that the box's saved books have, with all payments in.
spec fn StoredBox.is_matched_by(self, counted: Cash) -> Bool {
  @is_uploaded
    and not @is_withdrawn
    and every d: Denomination { counted.count(d) == @books.value.expected_in_box().count(d) }
}

fn StoredBox.report(self) -> Report {
  claim (result.status == :balanced) == (@counted is some(count) and @is_matched_by(count.value))

  expected = @books.value.expected_in_box()
  counted = @counted.map(stored => copy stored.value)
  Report {
    id: @id,
    seal: @seal,
    station_id: @station_id,
    collector_id: @collector_id,
    taken_at: @taken_at,
    status: if @is_withdrawn {
      :withdrawn
    } else {
      comparison.status(expected, counted, @is_uploaded)
    },
    expected,
    expected_total: expected.worth(),
    counted,
    counted_total: counted.map(found => found.worth()),
    differences: counted.map(found => comparison.differences(expected, found)),
    unexplained_change: @books.value.unexplained_coins(),
  }
}

data Filter is http.Query { station_id: Int? = none, seal: Name? = none }

// The database knows how large a box's books are without reading them. They may be compressed, but
// each kind has a name of its own, which still takes a few bytes.
data BoxSize is Row { id: Int, bytes: Size }

fn list_boxes(auditor: Auditor, filter: Filter, paging: owned.Wanted<100>) -> Page<Report> {
  var rows = boxes(auditor)
  if filter.station_id is some(id) { rows = rows.where("station_id = {id}") }
  if filter.seal is some(seal) { rows = rows.where("seal = {seal}") }

  page = db.snapshot(tx => {
    measured: sql.Rows<BoxSize> = "select id, pg_column_size(books) as bytes from {rows} as box"
    sizes = tx.page<BoxSize>(measured, "id desc", paging.page()).items.map(box => box.bytes)
    tx.page<StoredBox>(rows, "id desc", db.PageRequest {
      ..paging.page(),
      limit: page_limit(sizes),
    })
  })

  Page { items: page.items.map(box => box.report()), next: page.next }
}

// That's enough for 100 boxes of up to 32 kinds.
const max_page_bytes = 256 << 10

// How many of the boxes of these sizes go on the page. The first does however large it is.
fn page_limit(sizes: [Size]) -> Int {
  claim 1 <= result <= max(sizes.size, 1)
  claim result == 1 or sizes[..result].sum() <= max_page_bytes
  claim result >= sizes.size or sizes[..result + 1].sum() > max_page_bytes

  var total = 0
  for i, size in sizes {
    total += size
    if total > max_page_bytes { return max(i, 1) }
  }

  max(sizes.size, 1)
}

data Count is Json, Row {
  auditor_id: Int,
  at: Moment,
  counted: json.AsText<Cash>,
  expected_then: json.AsText<Cash>,
}

data Details is Json { report: format.Flat<Report>, counts: List<Count> }

fn show_box(auditor: Auditor, edit tx: Tx, id: Int) -> Details {
  box = find_box(auditor, edit tx, id)
  counts = tx.all<Count>("select * from {access.counts(auditor)} where visit_id = {id} order by id")
  Details { report: format.Flat(box.report()), counts }
}

data NewCount is Json { counted: SentCash }
data Verdict is Json { status: Status, differences: List<Difference> }

// A recount takes the place of the last count, which is still kept. So is what was expected at the
// time, to show if a late record has changed that since.
fn add_count(auditor: Auditor, edit tx: Tx, id: Int, new: NewCount) -> Created<Verdict> {
  claim if succeeds {
    any find_box(id: asked) returned box {
      asked == id and (result.value.status == :balanced) == box.is_matched_by(new.counted)
    }
  }

  box = find_box(auditor, edit tx, id)
  if box.is_withdrawn {
    fail error.conflict("its visit was withdrawn", code: "withdrawn")
  }

  expected = box.books.value.expected_in_box()
  tx.execute("""
    insert into {access.counts(auditor)} (visit_id, auditor_id, counted, expected_then)
    values ({id}, {auditor.id}, {json.AsText(new.counted)}, {json.AsText(copy expected)})
    """)

  Created(Verdict {
    status: comparison.status(expected, new.counted, box.is_uploaded),
    differences: comparison.differences(expected, new.counted),
  })
}
