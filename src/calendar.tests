import tzdata

fn date(text: Str) -> Date { Date.parse(text) else panic("not a date") }
fn clocks_in(name: Str) -> zone.Zone { tzdata.load(name) else panic("not a time zone") }

fn sundays(opens: Str, closes: Str) -> Hours {
  span = json.object().put("opens", opens).put("closes", closes)
  json.decode<Hours>(json.object().object("sunday", span).finish())
}

fn Hours.in_london(self, on: Str) -> Opening? {
  london = clocks_in("Europe/London")
  @opening(london, day_of(london, date(on)))
}

test "a special day replaces the weekly hours" {
  hours = json.decode<Hours>(`
    {"monday": {"opens": "08:00", "closes": "18:00"},
    "tuesday": {"opens": "08:00", "closes": "18:00"},
    "special_days": [
      {"date": "2027-03-08", "open": null},
      {"date": "2027-03-06", "open": {"opens": "10:00", "closes": "12:00"}}]}
    `)
  expect hours.in_london("2027-03-02")?.opens == time.parse("2027-03-02T08:00:00Z")
  expect hours.in_london("2027-03-02")?.follows_day_off == false
  expect hours.in_london("2027-03-03") is none
  expect hours.in_london("2027-03-06")?.closes == time.parse("2027-03-06T12:00:00Z")
  expect hours.in_london("2027-03-08") is none
  expect hours.in_london("2027-03-09")?.follows_day_off == true
}

test "hours follow the local clocks when they change" {
  expect sundays("08:00", "18:00").in_london("2027-03-28")?.opens
    == time.parse("2027-03-28T07:00:00Z")
  expect sundays("01:30", "18:00").in_london("2027-03-28")?.opens
    == time.parse("2027-03-28T00:30:00Z")
  expect sundays("01:30", "18:00").in_london("2027-10-31")?.opens
    == time.parse("2027-10-31T00:30:00Z")
}

// Planning counts quarter hours from the day's beginning, and never looks past its ends.
test "in every time zone, a day is whole quarter hours and holds its opening" {
  times = ["00:00", "00:30", "01:30", "02:30", "23:15", "23:59"]
  for name in tzdata.names() {
    clocks = clocks_in(name)
    var change = date("2027-01-01").start_of_day()
    for _ in 0..2 {
      change = clocks.next_change(change) else change
      for offset in -1..=0 {
        day = day_of(clocks, shifted(clocks.to_local(change).date, offset))
        expect day.begins.ms() % 900_000 == 0 and day.ends - day.begins <= 26h
        for i in 1..times.size {
          open = sundays(times[i - 1], times[i]).sunday
          hours = Hours { special_days: [SpecialDay { date: day.date, open }] }
          opening = hours.opening(clocks, day) else panic("it's open")
          expect day.begins <= opening.opens < opening.closes <= day.ends
        }
      }
    }
  }
}
