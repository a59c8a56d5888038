import ./helpers { usual_day }

fn problem(rows: Str) -> Text {
  _ = parse("bib,name,course,start\n{rows}", usual_day()) catch e { return e.message }
  "none"
}

test "a spreadsheet's list is read, without its vacancies" {
  text = """
    \u{feff}Start;Club;Name;Bib;Course
    10:00;OK;Åsa Öberg ;7;blå
    10:02;;Vacant;8;Blå
    10:04;;;;Blå
    ;SK;"Li; Wei";9; BLÅ
    """
  expect parse(text, usual_day()).values() == [
    Runner { bib: "7", name: "Åsa Öberg", course: "BLÅ", listed: 600 },
    Runner { bib: "9", name: "Li; Wei", course: "BLÅ", listed: none },
  ]
}

expect problem("") == "none"
expect problem("1,Ann,Blue,10:00\n1,Bo,Red,10:00") == "line 3: bib 1 is listed twice"
expect problem(",Ann,Blue,10:00") == "line 2: the bib is missing"
expect problem("1,Ann,,10:00") == "line 2: the course is missing"
expect problem("1,Ann,Blue,10:00:30") == "line 2: 10:00:30 isn't a start minute, such as 10:04"
expect problem("1,Ann,Bl").starts_with("line 2")
expect parse("", usual_day()) fails BadList { message: "there's no bib column" }

test "a damaged list is read or refused, without a panic" (position: u8, inserted: Text) {
  text = "bib,name,course,start\n1,Ann,Blue,10:00\n2,\"B, o\",Red,24:01:00\n"
  at = Int(position) % text.size
  runners = parse(text[..at] + inserted + text[at + 1..], usual_day()) catch BadList(_) { return }
  expect runners.all((bib, runner) => bib == runner.bib and not runner.course.is_empty())
}

test "a course is the same however its accents are encoded" {
  runners = parse("bib,name,course,start\n1,Ann,Blå,\n2,Bo,Bla\u{30a},\n", usual_day())
  expect runners["1"].course == runners["2"].course
}

test "a doubled space doesn't make another course" {
  runners = parse("bib,name,course,start\n1,Ann,Blue Long,\n2,Bo,Blue  Long,\n", usual_day())
  expect runners["1"].course == runners["2"].course
}

table Gap  | text: Str {
  space    | " "
  tab      | "\t"
  no_break | "\u{a0}"
  thin     | "\u{2009}"
}

table Invisible | text: Str {
  nothing       | ""
  zero_width    | "\u{200b}"
  soft_hyphen   | "\u{ad}"
  direction     | "\u{200e}"
  byte_order    | "\u{feff}"
}

test "a course is the same however it's spaced, and whatever can't be seen in it" (
  gap: Gap,
  more_gaps: List<Gap>,
  invisible: Invisible,
) {
  padding = more_gaps.map(more => more.text).join("")
  typed =
    [padding[..], "Bla", "\u{30a}", gap.text, padding[..], "2", padding[..]].join(invisible.text)
  expect parse("bib,name,course,start\n1,Ann,{typed},\n", usual_day())["1"].course == "BLÅ 2"
  expect problem("1,Ann,{invisible.text}{padding},") == "line 2: the course is missing"
}
