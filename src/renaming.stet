// Proves that a report reads the same after its co-op is renamed, even if it was stored with no
// name of its own. Nothing calls this code.
import ./coop { Coop, ReadableName }
import ./report { Report }
import ./report_view { ReportView }

pub fn renaming_keeps_reports(edit coop: Coop, name: ReadableName, report: Report) {
  claim if ReportView.of(report, old coop) returns before
      and ReportView.of(report, coop) returns after {
    identical(before, after)
  }

  coop.rename(name)
}
