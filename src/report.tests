import ./record { Record }
import ./samples { bytes_of, image_of, washed_hex }

test "a tag with two intact records" {
  expect format_tag(tag.parse(bytes_of(washed_hex))) == """
    item: E004015012345678
    washes: 1
    date: 2027-01-08
    record A: spare, sequence 0
    record B: trusted, sequence 1

    """
}

test "a new tag, whose identity keeps its leading zeros" {
  expect format_tag(tag.create(0xab, 65_535, 65_535)) == """
    item: 00000000000000AB
    washes: 65535
    date: 2179-06-06
    record A: trusted, sequence 0
    record B: blank or unfinished

    """
}

test "no count or date is shown if neither record is intact" (a: Record, b: Record) {
  expect format_tag(image_of(:spoiled(a), :spoiled(b)))
    == "item: E004015012345678\nrecord A: damaged\nrecord B: damaged\n"
}
