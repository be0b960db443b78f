// What one scientist has yet to be sent.
import shared_state { Queue, Visitor }
import ./catalog { Catalog, MeasurementId }
import ./plan { Interval }
import ./protocol
import ./schedule { Status }

// One change may release a reading of the longest size for each of 100 subscriptions.
const max_size = 512 << 10

pub type Outbox {
  // One change can add to every outbox, so it mustn't have to copy what they already hold.
  lines: Queue<Frozen<Text>> = Queue(),
  size: Int = 0,

  // Notices of new intervals, which come after `lines`. On a busy link each rebuild changes nearly
  // every interval, so until another line follows these, a newer one replaces an older.
  intervals: Map<MeasurementId, Interval> = Map(),

  // Once a line doesn't fit, nothing more is added and the connection ends. So a scientist never
  // carries on after missing a notice.
  pub readonly has_overflowed: Bool = false,
}

pub fn Outbox.new() -> Outbox { Outbox {} }

pub fn Outbox.visit_tables(edit self, edit visitor: Visitor) { @lines.visit(edit visitor) }

pub fn Outbox.has_news(self) -> Bool {
  @has_overflowed or not @lines.is_empty() or not @intervals.is_empty()
}

pub fn Outbox.add_line(edit self, line: Frozen<Text>, catalog: Catalog) {
  if not @intervals.is_empty() { @push(Frozen.of(@take_intervals(catalog))) }
  @push(line)
}

// A suspension is always told, however briefly it lasts.
pub fn Outbox.add_status(edit self, id: MeasurementId, status: Status, catalog: Catalog) {
  if @has_overflowed { return }
  match status {
    :active(interval) => @intervals[id] = interval
    :suspended(_) => {
      @intervals.swap_remove(id)
      @push(Frozen.of(protocol.status_line(id, status, catalog)))
    }
  }
}

pub fn Outbox.take_text(edit self, catalog: Catalog) -> Text {
  var text = ""
  while @lines.pop_front() is some(line) { text.add(line.value) }
  @size = 0
  text + @take_intervals(catalog)
}

fn Outbox.take_intervals(edit self, catalog: Catalog) -> Text {
  lines = @intervals.map((id, interval) => protocol.status_line(id, :active(interval), catalog))
  @intervals.clear()
  lines.join("")
}

fn Outbox.push(edit self, text: Frozen<Text>) {
  if @size + text.value.size > max_size { @has_overflowed = true }
  if @has_overflowed { return }
  @size += text.value.size
  @lines.push_back(text)
}
