fn seconds(text: Str) -> Time { second_of(time.parse(text) else panic("it's a time")) }

test "a month runs from its first midnight up to the next month's" {
  (first, next) = each(
    ("1970-01", "1970-02"),
    ("2026-12", "2027-01"),
    ("2027-02", "2027-03"),
    ("2027-04", "2027-05"),
    ("2028-02", "2028-03"),
    ("2100-02", "2100-03"),
  )

  (start, end) = (seconds("{first}-01T00:00:00Z"), seconds("{next}-01T00:00:00Z"))
  for at in [start, start + 1, start + day, end - day, end - 1] {
    expect month_start(at) == start and next_month(at) == end
    expect is_month_start(at) == (at == start)
  }
}
