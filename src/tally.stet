// What became of each file in a load: its line, the total and the exit code.
must only panic explicitly

import ./report

pub type Outcome =
  | washed(item: u64, washes: u16)
  | already_washed(item: u64, washes: u16)
  | repeat(item: u64, washes: u16, earlier_name: Text)
  | failed
  | interrupted(item: u64)

// An item is due to retire once it has had this many washes.
pub type Limit = Int where 1 <= it <= 65_535

pub data Tally {
  limit: Limit?,
  washed: Int = 0,
  already_washed: Int = 0,
  repeated: Int = 0,
  failed: Int = 0,
  interrupted: Int = 0,
  to_retire: Set<u64> = Set(),
}

pub fn needs_action(outcome: Outcome, is_marked: Bool) -> Bool {
  outcome is :failed | :interrupted(_) or is_marked
}

pub fn line(name: Str, outcome: Outcome, is_marked: Bool) -> Text {
  text = match outcome {
    :washed(item, washes) => "{name}: washed, {item_and_washes(item, washes)}"
    :already_washed(item, washes) => "{name}: already washed, {item_and_washes(item, washes)}"
    :repeat(_, washes, earlier_name) if is_marked =>
      "{name}: repeat of {earlier_name}, washes {washes}"
    :repeat(_, _, earlier_name) => "{name}: repeat of {earlier_name}"
    :failed => "{name}: failed"
    :interrupted(_) => "{name}: interrupted"
  }

  if is_marked { text + ", retire" } else { text }
}

fn item_and_washes(item: u64, washes: u16) -> Text {
  "item {report.format_item(item)}, washes {washes}"
}

pub fn Tally.add(edit self, outcome: Outcome) {
  match outcome {
    :washed(_, _) => @washed += 1
    :already_washed(_, _) => @already_washed += 1
    :repeat(_, _, _) => @repeated += 1
    :failed => @failed += 1
    :interrupted(_) => @interrupted += 1
  }
}

// Marks the file's item to retire, and returns true, if the file is the item's first at or above
// the limit.
pub fn Tally.mark(edit self, outcome: Outcome) -> Bool {
  item = @item_at_limit(outcome) else return false
  if @to_retire.has(item) { return false }

  @to_retire.add(item)
  true
}

// Returns the file's item, if the file has a count that's at or above the limit.
fn Tally.item_at_limit(self, outcome: Outcome) -> u64? {
  most = try @limit
  match outcome {
    :washed(item, washes) | :already_washed(item, washes) | :repeat(item, washes, _) => {
      if washes >= most { item } else { none }
    }
    :failed | :interrupted(_) => none
  }
}

pub fn Tally.total(self) -> Text {
  text = "total: {@washed} washed, {@already_washed} already washed, {@repeated} repeated, "
    + "{@failed} failed, {@interrupted} interrupted"
  if @limit is none { text } else { text + ", {@to_retire.size} to retire" }
}

pub fn Tally.exit_code(self, is_output_lost: Bool) -> u8 {
  if @interrupted > 0 { 3 } else if @failed > 0 { 1 } else if is_output_lost { 4 } else { 0 }
}
