import csv
import ./helpers { usual_day }
import ./race_day { unknown_minute }
import ./schedule { Start }
import ./signals { Signal }
import ./start_list { Runner }

test "wherever the report is cut, what's added next is read as its own row" (
  bib: Text,
  name: Text,
  has_time: Bool,
) {
  runner = Runner { bib, name: "{name}, \"Å\"", course: "BLUE", listed: none }
  start = Start { runner, minute: if has_time { 600 } else { unknown_minute } }
  report = report_header + signals.report_rows([Signal { start, outcome: :left }], usual_day())
  for size in 0..=report.size {
    kept = report.bytes[..size]
    fragment = last_line(kept)
    expect could_begin_a_row(fragment)
    text = concat([kept, ending_for(fragment), "a,b\n"]).into_text() else panic("it's UTF-8")
    expect csv.rows(text, ',').last() is some(cells) and cells.join("|") == "a|b"
  }
}

expect ending_for("").is_empty()
expect not could_begin_a_row(each("Saturday", "2027-03-01"))
