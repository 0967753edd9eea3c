// What became of each file in a load: its line, the total and the exit code.

pub type Outcome =
  | washed(item: u64, washes: u16)
  | already_washed(item: u64, washes: u16)
  | repeat(earlier_name: Text)
  | failed
  | interrupted(item: u64)

pub data Tally {
  washed: Int = 0,
  already_washed: Int = 0,
  repeated: Int = 0,
  failed: Int = 0,
  interrupted: Int = 0,
}

pub fn line(name: Str, outcome: Outcome) -> Text {
  match outcome {
    :washed(item, washes) => "{name}: washed, {describe(item, washes)}"
    :already_washed(item, washes) => "{name}: already washed, {describe(item, washes)}"
    :repeat(earlier_name) => "{name}: repeat of {earlier_name}"
    :failed => "{name}: failed"
    :interrupted(_) => "{name}: interrupted"
  }
}

fn describe(item: u64, washes: u16) -> Text { "item {item.hex(16).upper_ascii()}, washes {washes}" }

pub fn Tally.add(edit self, outcome: Outcome) {
  match outcome {
    :washed(_, _) => @washed += 1
    :already_washed(_, _) => @already_washed += 1
    :repeat(_) => @repeated += 1
    :failed => @failed += 1
    :interrupted(_) => @interrupted += 1
  }
}

pub fn Tally.total(self) -> Text {
  "total: {@washed} washed, {@already_washed} already washed, {@repeated} repeated, "
    + "{@failed} failed, {@interrupted} interrupted"
}

pub fn Tally.exit_code(self, is_output_lost: Bool) -> u8 {
  if @interrupted > 0 { 3 } else if @failed > 0 { 1 } else if is_output_lost { 4 } else { 0 }
}
