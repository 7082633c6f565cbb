// Votes as clients send and see them, on a ballot or a challenge.
import json { Json }
import server/saved_state { Tx }
import server/store
import ./access
import ./motion { Vote }
import ./paging { Paging }

pub data NewVote is Json { round: Int, in_favor: Bool }

// Returns the vote of whoever is making this change.
pub fn NewVote.cast_in(self, tx: Tx) -> Vote {
  Vote {
    scientist: access.scientist_of(tx),
    round: @round,
    is_in_favor: @in_favor,
    cast_at: tx.now,
  }
}

pub data VoteView is Json { scientist: Text, round: Int, in_favor: Bool, cast_at: Moment }

pub fn view_vote(vote: Vote) -> VoteView {
  VoteView {
    scientist: vote.scientist,
    round: vote.round,
    in_favor: vote.is_in_favor,
    cast_at: vote.cast_at,
  }
}

pub data VotePage { votes: List<VoteView>, next: Text? }
pub VotePage is Json { writes_null = true }

pub fn page_of_votes(record: store.Table<(Text, Text), Vote>, id: Str, paging: Paging) -> VotePage {
  newest_first = record.all().under(id).reversed()
  page = newest_first.page(paging.from, paging.limit, (_, cast) => view_vote(cast))
  VotePage { votes: page.items, next: page.next }
}
