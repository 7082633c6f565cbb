// The rules about votes and rounds that ballots and challenges share.
part of state

inline fn voting_rules<P: Proposed + Copy + Owned + Equal, By: store.Indexes<Text, Motion<P>>>(
  old_motions: store.Table<Text, Motion<P>, store.InMemory, By>,
  motions: store.Table<Text, Motion<P>, store.InMemory, By>,
  old_votes: store.Table<(Text, Text), Vote>,
  votes: store.Table<(Text, Text), Vote>,
  old_policy: Policy,
  policy: Policy,
  edit tx: Tx,
) {
  kept_votes = tx.keeps_rule("votes stay on record", votes.all_old_rows(old_votes, _ => false))
  proved require kept_votes

  own_votes =
    motions.all_changes(old_motions, (_, was, now) => { has_only_own_votes(was, now, tx.user_id) })

  kept_own_votes = tx.keeps_rule("a vote is cast by the scientist that it counts for", own_votes)
  proved require kept_own_votes

  own_records = votes.all_new_values(
    old_votes,
    vote => vote.scientist,
    name => is_scientist(tx, name) and old_policy.scientists.has(name),
  )

  kept_records = tx.keeps_rule("a recorded vote is the duty scientist's own", own_records)
  proved require kept_records

  // A vote that's dated earlier would escape the evidence that should reopen its motion.
  votes_are_dated = votes.all_new_values(old_votes, vote => vote.cast_at, at => at == tx.now)
  kept_vote_dates = tx.keeps_rule("a vote is dated by the clock", votes_are_dated)
  proved require kept_vote_dates

  // These two go together: a motion that gains a vote has a new record, which is of that vote.
  counted_are_recorded = motions.all_changes(old_motions, (id, was, now) => {
    gains_no_vote(was, now) or votes.count_under(id) > old_votes.count_under(id)
  })

  kept_counted = tx.keeps_rule("a vote that counts is on record", counted_are_recorded)
  proved require kept_counted

  recorded_are_counted = votes.all_changes(old_votes, ((id, _), _, now) => {
    now is some(vote) and is_counted(old_motions.get(id), motions.get(id), vote)
  })

  kept_recorded =
    tx.keeps_rule("a vote is recorded as it counts, in the current round", recorded_are_counted)
  proved require kept_recorded

  votes_stand =
    motions.all_changes(old_motions, (_, was, now) => { keeps_votes(was, now, tx.user_id, policy) })

  kept_standing = tx.keeps_rule("nobody's vote is dropped within a round", votes_stand)
  proved require kept_standing
}

// Whether each vote on a motion was there before, or is this user's own.
fn has_only_own_votes<P: Proposed + Copy + Owned>(
  was: Motion<P>?,
  now: Motion<P>?,
  user: Str,
) -> Bool {
  motion = now else return true
  motion.votes.all(
    (name, vote) => name == user or (was is some(earlier) and earlier.votes.get(name) == vote)
  )
}

// Whether a motion has no vote that it didn't have before.
fn gains_no_vote<P: Proposed + Copy + Owned>(was: Motion<P>?, now: Motion<P>?) -> Bool {
  motion = now else return true
  motion.votes.all((name, vote) => was is some(earlier) and earlier.votes.get(name) == vote)
}

fn is_counted<P: Proposed + Copy + Owned>(was: Motion<P>?, now: Motion<P>?, vote: Vote) -> Bool {
  earlier = was else return false
  motion = now else return false
  earlier.decision is none
    and vote.round == motion.round
    and motion.votes.get(vote.scientist)?.value == vote
}

// Within a round, a vote stands until its scientist votes again or goes off duty.
fn keeps_votes<P: Proposed + Copy + Owned>(
  was: Motion<P>?,
  now: Motion<P>?,
  user: Str,
  policy: Policy,
) -> Bool {
  earlier = was else return true
  motion = now else return false
  motion.round != earlier.round or earlier.votes.all((name, vote) => {
    motion.votes.get(name) == vote
      or (name == user and motion.votes.has(name))
      or not policy.scientists.has(name)
  })
}

// A new round begins with no votes, and names a new report. That either predates one of the last
// round's votes, or is of unrest and came after a vote on a downgrade or a challenge.
fn has_right_round<P: Proposed + Copy + Owned>(
  before: State,
  after: State,
  was: Motion<P>?,
  now: Motion<P>?,
  yields_to_unrest: Bool,
) -> Bool {
  motion = now else return true
  earlier = was else return motion.round == 1 and motion.reopened_by is none
  if motion.round == earlier.round { return motion.reopened_by == earlier.reopened_by }

  id = motion.reopened_by else return false
  report = after.evidence.get(id) else return false
  motion.round == earlier.round + 1
    and motion.votes.is_empty()
    and not before.evidence.has(id)
    and (earlier.votes.any((_, vote) => report.observed_at < vote.cast_at)
      or (report.is_unrest and yields_to_unrest and not earlier.votes.is_empty()))
}
