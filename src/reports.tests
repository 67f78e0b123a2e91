fn numbers_after(reports: Reports, number: Size) -> List<Int> {
  reports.page_after(number).map(report => report.number)
}

test "only the latest reports are kept, and they're read a page at a time" {
  var reports = Reports(200)
  for time in 0..250 { reports.add(time, [:failed("ann")]) }

  expect numbers_after(reports, 0) == List.filled_by(100, at => 51 + at)
  expect numbers_after(reports, 150) == List.filled_by(100, at => 151 + at)
  expect numbers_after(reports, 248) == [249, 250]
  expect numbers_after(reports, 250).is_empty()
  expect numbers_after(reports, 999) fails :no_such_report
}

type Few = Int where 1 <= it <= 8

test "the reports agree with a plain list" (batches: List<List<Incident>>, limit: Few) {
  var reports = Reports(limit), model = List<Report>()
  for time, batch in batches {
    reports.add(time, batch)
    for incident in batch {
      model.push(Report { number: model.size + 1, time, incident })
    }
  }

  for after in 0..=model.size {
    expect reports.page_after(after) == model.last_items(limit).filter(each => each.number > after)
  }

  expect reports.page_after(model.size + 1) fails :no_such_report
}
