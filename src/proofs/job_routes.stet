// Proves that asking about someone else's site tells nothing of its jobs. Nothing calls this.
part of job_routes

// The requests that read stored jobs. Add a case for each new one.
pub type JobRequest =
  | list(wanted: Wanted, only_endangered: Bool)
  | revise(id: Text, expected_end: Moment)
  | finish(id: Text)

// The request is refused, and in the same way whatever job is added, changed or removed.
pub fn outsider_learns_nothing(
  edit state: State,
  caller: SignedIn<Text>,
  site: Str,
  asked: JobRequest,
  now: Moment,
  key: (Text, Text),
  other: Private<Job>?,
) -> ProofOnly<Bool> fails nothing {
  claim result

  if state.sites.get(site)?.operator == caller.id { return proof_only(true) }
  before = refusal_of(edit state, caller, site, asked, now)
  if other is some(job) { state.jobs.put(key, job) } else { state.jobs.remove(key) }
  after = refusal_of(edit state, caller, site, asked, now)
  proof_only(before is not none and identical(before, after))
}

fn refusal_of(
  edit state: State,
  caller: SignedIn<Text>,
  site: Str,
  asked: JobRequest,
  now: Moment,
) -> error.Error? {
  {
    match asked {
      :list(wanted, only_endangered) =>
        _ = page_for_caller(state, caller, site, wanted, now, only_endangered)
      :revise(id, expected_end) =>
        _ = danger_if_revised(state, caller, site, id, Revision { expected_end }, now)
      :finish(id) => remove_job(edit state, caller.id, site, id)
    }
  } catch refusal {
    return refusal
  }

  none
}
