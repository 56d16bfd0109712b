// The routes that say why each artifact is kept or expired.
import json { Json }
import server/http { Request, SignedIn, WithSlashes }
import server/verbs { Verbs }
import ../branch_rules { BranchRule }
import ../keeping { Reason, Survey }
import ../labels { AttemptNumber, Label, RunId, RunNumber }
import ../state { database, Expiry, State }
import ../terms
import ./paging { Listing, Wanted }
import ./paths
import ./tracing
import ./views { ArtifactView }

pub fn add_routes(edit router: http.Router<Text>) {
  router.with(tracing.options, group => {
    group.read("GET /branches/:branch*/runs/:run/artifacts", list)
    group.read(
      "GET /branches/:branch*/runs/:run/jobs/:job*/:platform*/attempts/:attempt/files/:name*/why",
      show,
    )
  })
}

type Status = kept | due | expired

data Explanation is Json {
  artifact: ArtifactView,
  status: Status,
  summary: Text,
  reasons: List<Reason>,
  rule: BranchRule?,

  // How a pinned run came to be built from it. A chain can be long, so a list leaves it out.
  chain: List<Label>? = none,
}

fn list(
  _: SignedIn<Text>,
  request: Request,
  branch: WithSlashes,
  run: RunNumber,
  wanted: Wanted,
) -> Listing<Explanation> {
  (id, now) = (paths.run(branch, run), Clock.now())
  database.read(request, state => {
    state.check_declared(id)
    survey = Survey.of(state, now)
    rows = state.artifacts.all_with_key(it => it.run, id)
    wanted.page_of(rows, (label, _) => explain(state, survey, label))
  })
}

fn show(
  _: SignedIn<Text>,
  request: Request,
  branch: WithSlashes,
  run: RunNumber,
  job: WithSlashes,
  platform: WithSlashes,
  attempt: AttemptNumber,
  name: WithSlashes,
) -> Explanation {
  label = paths.artifact(branch, run, job, platform, attempt, name)
  now = Clock.now()
  database.read(request, state => explain_with_chain(state, label, now))
}

fn explain_with_chain(state: State, label: Label, now: Moment) -> Explanation {
  claim succeeds == state.artifacts.has(label)
  claim if succeeds { is_right(result, state, label, now) }
  claim if succeeds {
    result.chain is some(chain) and chain.is_empty() == not terms.is_built_into_pin(state, label)
  }

  // The chain leads from a pinned run to this artifact, by inputs that were recorded.
  claim if succeeds and result.chain is some(chain) and not chain.is_empty() {
    any pinned: RunId {
      state.pins.has(pinned) and terms.is_chain(state, pinned, chain, label)
    }
  }

  // It begins and ends with the runs that the reason names.
  claim if succeeds and result.chain is some(chain) {
    every reason in result.reasons {
      if reason is :built_into_pin(said) {
        terms.is_chain(state, said.pinned_run, chain, label)
          and said.used_by
            == if chain.size > 1 { chain[chain.size - 2].run } else { said.pinned_run }
      }
    }
  }

  _ = state.artifact_at(label)
  survey = Survey.of(state, now)
  Explanation { ..explain(state, survey, label), chain: survey.chain_to(state, label) }
}

spec fn is_right(said: Explanation, state: State, label: Label, now: Moment) -> Bool {
  artifact = state.artifacts.row(label) else return false
  if artifact.contents is :expired(expiry) {
    return said.status is :expired and said.rule == expiry.rule and said.reasons.is_empty()
  }

  said.status == (if terms.is_due(state, label, now) { Status.due } else { Status.kept })
    and terms.is_rule_of(state, said.rule, label.run.branch)
    and terms.lacks_no_reason(said.reasons, state, label, now)
    and every reason in said.reasons { terms.is_true(reason, state, label, now) }
}

fn explain(state: State, survey: Survey, label: Label) -> Explanation {
  claim if succeeds and survey.is_of(state) { is_right(result, state, label, survey.now) }

  artifact = views.artifact(state, label)
  if state.artifact_at(label).contents is :expired(expiry) {
    return Explanation {
      artifact,
      status: :expired,
      summary: expiry_sentence(expiry),
      reasons: [],
      rule: expiry.rule,
    }
  }

  reasons = survey.reasons(state, label)
  rule = survey.rule_for(label.run)
  if reasons.is_empty() {
    summary = "No pin or rule keeps it any longer, so the next sweep will expire it."
    return Explanation { artifact, status: :due, summary, reasons, rule }
  }

  is_blocked = state.blocked.has(label.run)
  summary = reasons.map(reason => sentence(reason, is_blocked)).join(" ")
  Explanation { artifact, status: :kept, summary, reasons, rule }
}

fn sentence(reason: Reason, is_blocked: Bool) -> Text {
  match reason {
    :pinned(pin) => "Its run was pinned by {pin.by}."
    :built_into_pin(use) if use.used_by == use.pinned_run =>
      "The pinned {run_name(use.pinned_run)} was built from it."
    :built_into_pin(use) =>
      "The pinned {run_name(use.pinned_run)} was built from it, by way of {run_name(use.used_by)}."
    :no_rule => "No rule covers its branch."
    :newest_sets(_) if is_blocked => "It's in a blocked set that its branch's rule keeps."
    :newest_sets(set) if set.newer_sets == 0 => "It's in its branch's latest passing set."
    :newest_sets(_) => "It's in one of the passing sets that its branch's rule keeps."
    :recent(recent) => "Its branch's rule keeps its run's artifacts until {recent.until}."
  }
}

fn expiry_sentence(expiry: Expiry) -> Text {
  "It expired at {expiry.at}, under the rule for {expiry.rule.pattern}. "
    + "Its run had been idle since {expiry.idle_since}, it wasn't in a set that the rule keeps, "
    + "and no pinned run had made it or been built from it."
}

fn run_name(run: RunId) -> Text { "run {run.number} of {run.branch}" }
