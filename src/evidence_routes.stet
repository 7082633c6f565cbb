// The routes for filing and reading evidence.
import error
import json { Json }
import server/http { Created, Reply, Request, Response, SignedIn }
import server/verbs { Verbs }
import ./access { Observer }
import ./paging { Paging }
import ./prose { Prose }
import ./state { database, Evidence, State }

// An observer's clock may be a little fast. A date that's further ahead is a mistake, and unrest
// that kept such a date would block every downgrade until then.
const max_clock_lead = 5m

// An offset can put a time before the year 0, which we couldn't send back as RFC 3339.
const start_of_year_0 = Moment.from_seconds(-62_167_219_200)

pub fn add_routes(edit router: http.Router<Text>) {
  router.write("POST /evidence", file)
  router.read("GET /evidence", list)
  router.read("GET /evidence/:id", show)
}

data EvidenceView {
  id: Text,
  observer: Text,
  description: Text,
  unrest: Bool,
  observed_at: Moment,
  reported_at: Moment,
  challenged_by: Text?,
  dismissed_by: Text?,
}

EvidenceView is Json { writes_null = true }

fn view(state: State, id: Str, report: Evidence) -> EvidenceView {
  Evidence { observer, description, is_unrest, observed_at, reported_at, dismissed_by } = report
  EvidenceView {
    id,
    observer,
    description,
    unrest: is_unrest,
    observed_at,
    reported_at,
    challenged_by: state.challenged_by(id),
    dismissed_by,
  }
}

type ObservedAt = Moment where it >= start_of_year_0, "is before the year 0"
data NewEvidence is Json { description: Prose, unrest: Bool, observed_at: ObservedAt }

// Returns the time to file a report under. Unrest with a mistaken date is still unrest, and turning
// it away would let the level fall.
pub fn time_to_file(given: Moment, is_unrest: Bool, now: Moment) -> Moment {
  claim succeeds == (is_unrest or given <= now + 5m)

  if given <= now + max_clock_lead { return given }
  if is_unrest { return now }
  fail error.with_field(error.bad_request("is in the future", code: "in_future"), "observed_at")
}

fn file(observer: Observer, request: Request, new: NewEvidence) -> Response {
  claim before State.file_evidence(_, _, report) {
    report.description == new.description
      and report.is_unrest == new.unrest
      and report.observed_at
        == if new.observed_at <= report.reported_at + 5m {
          new.observed_at
        } else {
          report.reported_at
        }
  }

  database.write(request, observer.caller, (state, tx) => {
    // Whatever its date, an observer's unrest is accepted, and counts against the quiet period.
    claim if new.unrest and (old tx).role == access.observer_role {
      succeeds and state.last_unrest is some(last) and last >= min(new.observed_at, tx.now)
    }

    id = tx.new_id()
    report = Evidence {
      observer: access.observer_of(tx),
      description: new.description,
      is_unrest: new.unrest,
      observed_at: time_to_file(new.observed_at, new.unrest, tx.now),
      reported_at: tx.now,
    }

    state.file_evidence(id, report)
    Created(view(state, id, report)).respond()
  })
}

data EvidencePage { evidence: List<EvidenceView>, next: Text? }
EvidencePage is Json { writes_null = true }

// The last report to arrive comes first, so a late one isn't buried among those already read.
fn list(_: SignedIn<Text>, request: Request, paging: Paging) -> EvidencePage {
  database.read(request, state => {
    page = state.evidence.all()
      .reversed()
      .page(paging.from, paging.limit, (id, report) => view(state, id, report))
    EvidencePage { evidence: page.items, next: page.next }
  })
}

fn show(_: SignedIn<Text>, id: Str) -> EvidenceView {
  state = database.state()
  view(state, id, error.found(state.evidence.get(id)))
}
