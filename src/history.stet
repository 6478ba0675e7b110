// A home's past visits.
import server/backend { User }
import ./access
import ./model/report { Report }
import ./state { State }

const page_size = 8

// `next` is what to pass as `before` for the following page, if there is one.
pub data ReportPage { reports: List<Report>, next: Text? }

export query list(user: User, db: State, home_id: Text, before: Text?) -> ReportPage {
  claim if succeeds {
    every report in result.reports { db.is_report_of(home_id, report) }
  }

  page = access.newest_reports(db, user, home_id, before else "", page_size)
  ReportPage { reports: page.items, next: page.next }
}
